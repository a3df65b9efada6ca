// Spells a route out as the lines that the guide reads, and proves the rules again of those lines.
import ./route { Conditions, Route, Start, Step, Visit }

// One printed line.
pub data Entry { start: Moment, end: Moment, from: Text, to: Text, task: Task }

// `road` is a position in the network.
pub type Task = wait | drive(road: Size) | set_up | photograph(Visit) | pack

pub fn of(plan: Route, conditions: Conditions) -> List<Entry> {
  proved require plan.is_checked(conditions)

  // **From where the van is to the base,** with each line starting when and where the last one
  // ended.
  claim result.size > 0
    and result[0].from == plan.start.place
    and result[result.size - 1].to == conditions.trip.base
    and is_unbroken(result)

  claim result[result.size - 1].end == plan.end()

  // Only time at the base, with the cameras packed, is left out.
  claim if plan.start.place != conditions.trip.base or plan.start.cameras_out {
    result[0].start == plan.start.at
  }

  // **Every line can be followed,** in the time that it gives.
  claim every entry in result { entry.is_sound(plan.start, conditions) }

  // **The cameras are set up before each spell of photography, and packed after it.** If they're
  // out at the start, the first line uses them or packs them.
  claim has_cameras_ready(result, plan.start.cameras_out)
  claim if plan.start.cameras_out { result[0].task is :photograph(_) | :pack }

  begins = if plan.start.is_away(conditions.trip) { plan.start.at } else { plan.steps[0].start }
  var entries = List<Entry>(), free_at = begins
  for i, step in plan.steps {
    invariant if i == 0 {
      entries.is_empty() and free_at == begins
    } else {
      entries.size > 0
        and entries[0].from == plan.start.place
        and entries[0].start == begins
        and (not plan.start.cameras_out or entries[0].task is :photograph(_) | :pack)
        and entries[entries.size - 1].to == plan.steps[i - 1].to
        and entries[entries.size - 1].end == free_at
        and free_at == plan.steps[i - 1].end
    }

    if step.start > free_at {
      entries.push(Entry {
        start: free_at,
        end: step.start,
        from: step.from,
        to: step.from,
        task: :wait,
      })
    }

    entries.append(entries_for(step))
    free_at = step.end
  }

  entries
}

// A late way home was checked as if its own return were the promised minute, so the claims above
// hold of it on those terms.
pub fn of_late(late: Route, conditions: Conditions) -> List<Entry> {
  proved require late.is_checked_as_late(conditions)

  of(late, conditions.until(late.end()))
}

fn entries_for(step: Step) -> List<Entry> {
  Step { start, end, from, to, activity } = step
  match activity {
    :drive(road) => [Entry { start, end, from, to, task: :drive(road) }]
    :visit(visit) => [
      Entry { start, end: visit.photo_start, from, to, task: :set_up },
      Entry {
        start: visit.photo_start,
        end: visit.photo_end(),
        from,
        to,
        task: :photograph(visit),
      },
      Entry { start: visit.photo_end(), end, from, to, task: :pack },
    ]
    :carry_on(visit) => [
      Entry { start, end: visit.photo_end(), from, to, task: :photograph(visit) },
      Entry { start: visit.photo_end(), end, from, to, task: :pack },
    ]
    :pack => [Entry { start, end, from, to, task: :pack }]
  }
}

spec fn is_unbroken(entries: [Entry]) -> Bool {
  every i in 1..entries.size {
    entries[i].start == entries[i - 1].end and entries[i].from == entries[i - 1].to
  }
}

spec fn has_cameras_ready(entries: [Entry], are_out: Bool) -> Bool {
  every i, entry in entries {
    if entry.task is :photograph(_) {
      (if i == 0 { are_out } else { entries[i - 1].task is :set_up })
        and i < entries.size - 1
        and entries[i + 1].task is :pack
    }
  }
}

spec fn Entry.is_sound(self, start: Start, conditions: Conditions) -> Bool {
  Conditions { trip, night, network, skies } = conditions
  night.leave <= start.at <= @start <= @end <= night.back_by
    and (@task is :drive(_) or @from == @to)
    and match @task {
      :wait => true
      :drive(road) => {
        drive = Step { start: @start, end: @end, from: @from, to: @to, activity: :drive(road) }
        road < network.size and route.is_safe_drive(drive, network[road])
      }
      :set_up => @end - @start >= 1m * trip.set_up_minutes
      :pack => @end - @start >= 1m * trip.pack_minutes
      :photograph(visit) => {
        visit.stop < trip.stops.size
          and trip.stops[visit.stop].place == @from
          and not start.skipped.has(@from)
          and @end == @start + 1m * visit.photo_minutes
          and every minute in 0..visit.photo_minutes {
            skies.chance(trip, visit.stop, @start + 1m * minute) is not none
          }
      }
    }
}
