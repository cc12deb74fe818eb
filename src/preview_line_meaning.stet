// When an orchard needs a line, and what a true one says, for claims to use. Nothing here runs.
part of preview_line

pub spec fn needs_no_line(id: Str, state: State, current: Rulebook, draft: Rulebook) -> Bool {
  opaque
  every way: Way { needs_no_line_in(way, id, state, current, draft) }
}

spec fn needs_no_line_in(
  way: Way,
  id: Str,
  state: State,
  current: Rulebook,
  draft: Rulebook,
) -> Bool {
  opaque
  not on_record.is_judged(state, id, way) or any fruit: Fruit {
    on_record.is_fruit(fruit, state, id, way)
      and meaning.needs_no_line(current, draft, fruit.crop, fruit.stock)
      and not meaning.is_stranded(current, draft, fruit.crop)
  }
}

// Either way can earn the line, and it has `as_closed` just if that way does.
pub spec fn is_true(line: Line, state: State, current: Rulebook, draft: Rulebook) -> Bool {
  opaque
  stands = line.as_it_stands.value
  is_true_in(:as_it_stands, stands, state, current, draft)
    and if line.as_closed is some(closed) {
      closed.orchard == stands.orchard
        and is_true_in(:as_closed, closed, state, current, draft)
        and earns_a_line(closed)
    } else {
      earns_a_line(stands) and needs_no_line_in(:as_closed, stands.orchard, state, current, draft)
    }
}

spec fn earns_a_line(shown: Affected) -> Bool {
  shown.pickings.size > 0
    or any change in shown.markets { change.before is not :open or change.after is not :open }
}

spec fn is_true_in(
  way: Way,
  shown: Affected,
  state: State,
  current: Rulebook,
  draft: Rulebook,
) -> Bool {
  opaque
  Affected { orchard: id, name, grower, harvest_date, markets, other_buyers, stranded, pickings } =
    shown
  told = Impact { markets, other_buyers, stranded, pickings }
  on_record.is_judged(state, id, way)
    and on_record.orchard(state, id) is some(orchard)
    and name == orchard.name
    and state.orchards.row(id)?.owner == grower
    and any fruit: Fruit {
      on_record.is_fruit(fruit, state, id, way)
        and harvest_date == fruit.crop.harvest_date
        and impact.is_impact(told, current, draft, fruit.crop, fruit.stock)
    }
}
