// A browser's storage is small, so a saved snapshot leaves out whatever is as it was in the last.
part of history

pub data SavedSnapshot is Json {
  from: Int,
  courts: List<Court>? = none,
  draw: Draw? = none,
  morning_draw: Draw? = none,
  matches: List<Match>? = none,
  closures: List<Slot>? = none,
  is_partial: Bool = false,
}

pub History is StandIn {
  fn stand_in(self) -> List<SavedSnapshot> {
    List.filled_by(@snapshots.size, i => {
      (snapshot, last) = (@snapshots[i], @snapshots[..i].last())
      (now, was) = (snapshot.conditions, last?.conditions)
      SavedSnapshot {
        from: snapshot.from,
        courts: if was?.courts == now.courts { none } else { now.courts },
        draw: if was?.draw == now.draw { none } else { now.draw },
        morning_draw: if (was?.morning_draw else now.draw) == now.morning_draw {
          none
        } else {
          now.morning_draw
        },
        matches: if was?.matches == now.matches { none } else { now.matches },
        closures: if was?.closures == now.closures { none } else { now.closures },
        is_partial: snapshot.is_partial,
      }
    })
  }

  fn from_stand_in(take value: List<SavedSnapshot>) -> History? {
    var snapshots = List<Snapshot>()
    for saved in value {
      was = snapshots.last()?.conditions
      draw = try (saved.draw else was?.draw)
      conditions = Conditions {
        courts: try (saved.courts else was?.courts),
        draw,
        morning_draw: saved.morning_draw else was?.morning_draw else draw,
        matches: try (saved.matches else was?.matches),
        closures: try (saved.closures else was?.closures),
      }

      snapshots.push(Snapshot {
        from: saved.from,
        conditions: Frozen.of(conditions),
        is_partial: saved.is_partial,
      })
    }

    History { snapshots }
  }
}
