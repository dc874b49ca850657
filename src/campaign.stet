// A campaign's whole state, and the status of each of its regions.
import error
import time
import ./grid { Mesh, Point, Region }
import ./ledger { Job, Ledger }
import ./space { Space }
import ./verdict { Goal, Status }

pub type Count = Int where it >= 1, "has to be at least 1"

// The settings that can change while a campaign runs, apart from the ledger's budget.
pub data Policy {
  goal: Goal,
  batch_size: Count,  // the most jobs that are out at once
  lost_after: time.Seconds,
  attempts: Count,  // how many jobs a point gets before it's given up for lost
}

pub data Campaign { space: Space, policy: Policy, mesh: Mesh, ledger: Ledger }

// No part of the map is missing.
pub spec fn Campaign.is_whole(self) -> Bool {
  every point: Point {
    if @space.bounds().contains(point) { grid.covers(@mesh.regions, point) }
  }
}

pub fn Campaign.new(take space: Space, policy: Policy, budget: Size) -> Campaign {
  claim if succeeds { result.is_whole() }

  check_budget(space, budget)
  mesh = Mesh(space.coarse_regions())
  Campaign { space, policy, mesh, ledger: Ledger(budget) }
}

pub fn Campaign.set_budget(edit self, budget: Size) {
  check_budget(@space, budget)
  if not @ledger.set_budget(budget) {
    fail error.other(
      "a budget of {budget} is less than the {@ledger.jobs.size} jobs already issued"
    )
  }
}

fn check_budget(space: Space, budget: Size) {
  if space.coarse_size() is not some(needed) or needed > budget {
    sides = List.filled(space.axes.size, "{space.coarse_points}").join("x")
    fail error.other("a budget of {budget} can't cover the coarse grid of {sides} points")
  }
}

pub spec fn has_result(jobs: [Job], point: Point) -> Bool {
  any job in jobs { job.point == point and job.outcome is :finished(_) }
}

pub data Surveyed { region: Region, status: Status }

// Everything that's reported about regions comes from here.
pub fn Campaign.survey(self) -> List<Surveyed> {
  proved require @is_whole()

  claim result.size == @mesh.regions.size
  claim every position, entry in result { entry.region == @mesh.regions[position] }

  // A region is awaiting results exactly when a job in it or on its border is waiting. So it's
  // never called settled with a result still to come.
  claim every entry in result {
    (entry.status is :awaiting)
      == any job in @ledger.jobs { job.outcome is :waiting and entry.region.contains(job.point) }
  }

  // In a settled region, a simulation has finished at every point that any job was issued for.
  claim every entry in result {
    if entry.status is :settled {
      every job in @ledger.jobs {
        if entry.region.contains(job.point) { has_result(@ledger.jobs, job.point) }
      }
    }
  }

  // Nor is a region settled before its own points have been requested.
  claim every entry in result {
    if entry.status is :settled {
      every point in entry.region.sample_points() { has_result(@ledger.jobs, point) }
    }
  }

  // A region is settled exactly when its results are in, and they meet the campaign's goal.
  claim every entry in result {
    (entry.status is :settled)
      == verdict.is_resolved(entry.region, @ledger.progress().by_point, @policy.goal)
  }

  // A failure or a loss only blocks a region at a point where no job has finished, so a late result
  // isn't thrown away with its retry.
  claim every entry in result {
    if entry.status is :failed | :lost {
      any job in @ledger.jobs {
        entry.region.contains(job.point) and not has_result(@ledger.jobs, job.point)
      }
    }
  }

  progress = @ledger.progress()
  @mesh.regions.map(region => {
    Surveyed { region, status: verdict.status_of(region, progress, @policy.goal) }
  })
}
