// Makes a night's plan for a setup, which is every window, or else an order of work.
import ./agenda { Agenda }
import ./equatorial { Position }
import ./grids { Grid }
import ./night { Night }
import ./refinement
import ./schedule { Target }
import ./setup { Setup }
import ./tracks { Reason, Track }

// The targets are in the setup's order. There's an agenda if an order was asked for.
pub data Plan { targets: List<Target>, agenda: Agenda? = none }

// Each of the setup's targets has its windows, by the setup's own limits and tolerance.
pub spec fn have_right_windows(targets: [Target], setup: Setup, night: Night) -> Bool {
  opaque

  targets.size == setup.targets.size and every i, target in targets {
    target.name == setup.targets[i].name()
      and target.track.minutes.size == night.minutes.size
      and identical(target.track.tolerance, setup.tolerance_arcsec / 3600.0)
      and target.is_scheduled_by(night, setup.limits)
  }
}

// Any agenda is right for the targets' tracks, by the setup's own lengths, slew and limits.
pub spec fn have_right_agenda(
  targets: [Target],
  ordered: Agenda?,
  setup: Setup,
  night: Night,
) -> Bool {
  opaque

  if ordered is some(settled) {
    any tracks: [Track] {
      tracks.size == targets.size
        and (every i, target in targets { identical(target.track, tracks[i]) })
        and settled.is_right_for(
          tracks,
          setup.block_lengths(),
          setup.slew_minutes,
          night,
          setup.limits,
        )
    }
  }
}

// Names the tracks that `have_right_agenda` asks for.
proof fn tracks_show_agenda_is_right(
  tracks: [Track],
  targets: [Target],
  settled: Agenda,
  setup: Setup,
  night: Night,
) {
  require tracks.size == targets.size and tracks.size <= Size.max_items()
  require every i, target in targets { identical(target.track, tracks[i]) }
  require settled.is_right_for(
    tracks,
    setup.block_lengths(),
    setup.slew_minutes,
    night,
    setup.limits,
  )
  claim have_right_agenda(targets, settled, setup, night)
}

// `fetch` is given a target's index, and returns its position at each of a grid's samples.
pub fn Plan.make(
  setup: Setup,
  night: Night,
  wants_order: Bool,
  fetch: fn(Size, Grid) -> List<Position> fails Reason,
) -> Plan {
  claim have_right_windows(result.targets, setup, night)
  claim (result.agenda is not none) == wants_order
    and have_right_agenda(result.targets, result.agenda, setup, night)

  // Only an order leaves a span unrefined for not needing it.
  claim wants_order or every target in result.targets { target.track.needs_every_minute() }

  Setup { limits, step_minutes, .. } = setup
  tolerance = setup.tolerance_arcsec / 3600.0
  if wants_order {
    lengths = setup.block_lengths()
    (tracks, settled) =
      agenda.settle(lengths, setup.slew_minutes, night, limits, step_minutes, tolerance, fetch)
    targets = targets_of(setup, night, tracks)
    proof tracks_show_agenda_is_right(tracks, targets, settled, setup, night)
    Plan { targets, agenda: settled }
  } else {
    tracks = refinement.refine(
      setup.targets.size,
      night.minutes.size,
      step_minutes,
      tolerance,
      span => schedule.promising_minutes(span, night, limits),
      fetch,
    )

    Plan { targets: targets_of(setup, night, tracks) }
  }
}

fn targets_of(setup: Setup, night: Night, tracks: [Track]) -> List<Target> {
  proved require tracks.size == setup.targets.size and every track in tracks {
    track.minutes.size == night.minutes.size
      and identical(track.tolerance, setup.tolerance_arcsec / 3600.0)
  }

  claim have_right_windows(result, setup, night)
  claim result.size == tracks.size
    and every i, target in result { identical(target.track, tracks[i]) }

  List.filled_by(tracks.size, i => Target(setup.targets[i].name(), tracks[i], night, setup.limits))
}

// Returns true if every span that the plan needed was refined.
pub fn Plan.is_complete(self) -> Bool { not @targets.any(target => target.track.has_failed_span()) }
