// Why a leg that has added every job has all of the ash.
part of plume

proof fn adds_up(plume: Plume, jobs: [Job], leg: Leg, is_kept: Bool) {
  require plume.is_shared_among(jobs),
    identical(leg.added, jobs.reversed().map(job => plume.share_of(job, is_kept)))
  claim every census in leg.censuses {
    total_mass(census.particles) == plume.released_by(census.time)
  }

  claim if is_kept { plume.is_shared_among(leg.kept) }

  prove every job in jobs + leg.kept {
    identical(plume.share_of(job, is_kept), Share { ..plume.share_of(job, true), is_kept })
      and if job.batch is some(batch) {
        identical(plume.share_of(job, true), share_in(batch, true))
      } else {
        true
      }
  }

  prove every now: Minute {
    leg.added.sum(share => share.released_by(now)) == plume.released_by(now)
  } by {
    prove jobs.sum(job => plume.share_of(job, is_kept).released_by(now))
      == jobs.sum(job => plume.share_of(job, true).released_by(now))
    prove jobs.reversed().sum(job => plume.share_of(job, is_kept).released_by(now))
      == plume.released_by(now)
  }

  prove every share in leg.added { share.is_kept == is_kept }
  prove every now: Minute {
    if is_kept {
      leg.kept.sum(job => plume.share_of(job, true).released_by(now)) == plume.released_by(now)
    }
  }
}
