// Rules that compare two calls of `App.apply`. These functions are here for their claims, and the
// program never calls them.
part of app

// With another source behind it, any action does just the same to all that the student controls.
pub fn source_is_ignored(
  take real: App,
  source: Source,
  action: Action,
  columns: Columns,
) -> ProofOnly<Bool> {
  claim result

  var decoy = App { ..real, quake: Quake { ..real.quake, source } }
  real.apply(action, columns)
  decoy.apply(action, columns)
  proof_only(identical(real, App { ..decoy, quake: real.quake }))
}

// Setting a pick aside leaves just the fit that erasing it would. The shading, the banner and the
// predictions all follow from that.
pub fn aside_is_as_erased(take kept: App, columns: Columns) -> ProofOnly<Bool> {
  require kept.nearest_pick(columns) is some(pick) and not pick.is_aside
  claim result

  if kept.nearest_pick(columns) is some(target) {
    proof same_in_use(kept.picks, target)
  }

  var erased = copy kept
  kept.apply(:toggle_aside, columns)
  erased.apply(:erase, columns)
  proof_only(identical(kept.fit, erased.fit))
}

proof fn same_in_use(picks: [Pick], target: Pick) {
  require not target.is_aside

  claim toggled(picks, target).filter(pick => not pick.is_aside)
    == picks.filter(pick => pick != target).filter(pick => not pick.is_aside)

  if picks.size > 0 { same_in_use(picks[..picks.size - 1], target) }
}

// Bringing it back restores the whole exercise.
pub fn aside_is_undone(app: App, columns: Columns) -> ProofOnly<Bool> {
  claim result

  var after = copy app
  spec first = app.nearest_pick(columns)
  after.apply(:toggle_aside, columns)

  // The same pick is still the nearest, so the second press changes just what the first did.
  spec second = after.nearest_pick(columns)
  prove identical(after, App {
    ..app,
    picks: after.picks,
    fit: after.fit,
    assessment: after.assessment,
  })

  prove if first is some(pick) {
    after.picks.has(Pick { ..pick, is_aside: not pick.is_aside })
  }

  prove if first is some(pick) {
    second is some(other) and other.phase == pick.phase and other.station == pick.station
  }

  prove if second is some(pick) { not app.picks.has(pick) }
  after.apply(:toggle_aside, columns)
  prove after.picks == app.picks
  proof_only(identical(after, app))
}
