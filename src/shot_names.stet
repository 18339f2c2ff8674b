// Settles the name that each shot is listed under, which depends on the other shots' names.
import ./naming { Identity, unnamed_shot }
import ./repeats { Named, Repeats, can_stand_for }

pub type ShotNames {
  short: Repeats,
  full: Repeats,
  // The shots that are named in full, by their short and their full names.
  renamed: Map<(Text, Text), Text>,
}
  claim @short.stand_in == unnamed_shot and @full.stand_in == unnamed_shot
  claim every (_, full), name in @renamed { is_marked(name, full) }

// The name is the shot's short or full one, with nothing cut but versions.
pub spec fn can_name(name: Str, identity: Identity) -> Bool {
  opaque
  can_stand_for(name, identity.shot, unnamed_shot)
    or (identity.full_shot is some(full) and any cut: Text {
      can_stand_for(cut, full, unnamed_shot) and is_marked(name, cut)
    })
}

// Nothing but ~ follows `full`.
spec fn is_marked(name: Str, full: Str) -> Bool {
  name.starts_with(full) and every at in full.size..name.size { name[at] == '~' }
}

// Where shots would share a name, those that have a fuller one take it, as title/end_title does
// beside title/title_end. If that's in use too, it gets a ~.
pub fn ShotNames.of(identities: [Identity]) -> ShotNames {
  short =
    Repeats.of(identities.map(one => Named { name: one.shot, version: one.version }), unnamed_shot)
  full = Repeats.of(
    identities.filter_map(one => some(Named { name: try one.full_shot, version: one.version })),
    unnamed_shot,
  )

  if identities.all(one => one.full_shot is none) {
    return ShotNames { short, full, renamed: Map() }
  }

  var by_short = Map<Text, Set<Text?>>()
  for one in identities {
    by_short.get_or_insert(short.shorten(one.shot), Set())
      .add(one.full_shot.map(name => full.shorten(name)))
  }

  var taken = Set.of(by_short.keys()), renamed = Map<(Text, Text), Text>()
  for shared, full_names in by_short {
    if full_names.size == 1 { continue }
    for found in full_names {
      full_name = found else continue
      var name = copy full_name
      while not taken.add(name) {
        // This and the step below spare the proof a long search.
        invariant is_marked(name, full_name)

        name.push('~')
      }

      prove is_marked(name, full_name)
      renamed[(shared, full_name)] = name
    }
  }

  ShotNames { short, full, renamed }
}

pub fn ShotNames.listed(self, identity: Identity) -> Text {
  claim can_name(result, identity)

  short = @short.shorten(identity.shot)
  full = identity.full_shot else return short
  @renamed.get((short, @full.shorten(full))) else short
}

pub fn ShotNames.in_full(self, identity: Identity) -> Text {
  if identity.full_shot is some(full) { @full.shorten(full) } else { @short.shorten(identity.shot) }
}
