// Decides where a call goes, and why.
import ./areas { Choice }
import ./calls { Call }
import ./records { Flaw, Location }
import ./tables { RoutingTable }

// Why a call wasn't routed by its location.
pub type Fallback =
  | no_reference
  | unusable_reference
  | names_no_part
  | names_several_parts(count: Int)
  | parts_may_be_hidden
  | flawed_part(Flaw)
  | in_no_area(Location)

// `by_default` is routing by origin, for an origin that is missing or isn't in the table.
pub type Basis = by_location(Location, Choice) | by_origin(Fallback) | by_default(Fallback)

pub data Decision { point: Text, basis: Basis }

spec fn count_named(call: Call, id: Text) -> Int { call.parts.count(part => part.ids.has(id)) }

spec fn all_parts_were_found(call: Call) -> Bool { call.condition is :whole | :cut_short }

pub spec fn falls_back_for(basis: Basis) -> Fallback? {
  match basis {
    :by_location(_, _) => none
    :by_origin(fallback) | :by_default(fallback) => fallback
  }
}

pub fn decide(routes: RoutingTable, call: Call) -> Decision {
  // However a call is routed, it goes to an answering point in the table.
  claim tables.has_point(routes.points, result.point)

  // A call is never sent, by its location, to an answering point that doesn't serve it.
  claim if result.basis is :by_location(location, _) {
    any point in routes.points {
      point.name == result.point and point.fit(location) is not none
    }
  }

  // A location comes only from the one part that the reference names.
  claim if result.basis is :by_location(location, _) {
    call.reference is :content_id(id)
      and count_named(call, id) == 1
      and all_parts_were_found(call)
      and any part in call.parts { part.ids.has(id) and part.content == :location(location) }
  }

  // If it names none or several, the reason says so.
  claim if call.reference is :content_id(id) and count_named(call, id) == 0 {
    falls_back_for(result.basis) == :names_no_part
  }

  claim if call.reference is :content_id(id) and count_named(call, id) > 1 {
    falls_back_for(result.basis) is some(:names_several_parts(count))
      and count == count_named(call, id)
  }

  // A call that falls back goes to its origin's answering point, or else to the default.
  claim if result.basis is not :by_location(_, _) {
    if call.origin is some(origin) and routes.origins.get(origin) is some(point) {
      result.basis is :by_origin(_) and result.point == point
    } else {
      result.basis is :by_default(_) and result.point == routes.default_point
    }
  }

  // A caller who gave a usable location is never sent elsewhere if an area contains it.
  claim if call.reference is :content_id(id)
      and count_named(call, id) == 1
      and all_parts_were_found(call) {
    every part in call.parts {
      if part.ids.has(id)
          and part.content is :location(location)
          and areas.choose(routes.points, location) is some(choice) {
        result.basis is :by_location(_, _) and result.point == choice.winner.name
      }
    }
  }

  location = resolve_reference(call) catch fallback { return fall_back(routes, call, fallback) }
  choice =
    areas.choose(routes.points, location) else return fall_back(routes, call, :in_no_area(location))
  Decision { point: choice.winner.name, basis: :by_location(location, choice) }
}

fn resolve_reference(call: Call) -> Location {
  claim if succeeds {
    call.reference is :content_id(id)
      and count_named(call, id) == 1
      and all_parts_were_found(call)
      and any part in call.parts { part.ids.has(id) and part.content == :location(result) }
  }

  claim if call.reference is :content_id(id)
      and count_named(call, id) == 1
      and all_parts_were_found(call) {
    every part in call.parts {
      if part.ids.has(id) and part.content is :location(location) {
        succeeds and result == location
      }
    }
  }

  id = match call.reference {
    :missing => fail Fallback.no_reference
    :unusable => fail Fallback.unusable_reference
    :content_id(id) => id
  }

  named = call.parts.filter(part => part.ids.has(id))
  if named.is_empty() { fail Fallback.names_no_part }
  if named.size > 1 { fail Fallback.names_several_parts(named.size) }
  if call.condition is :malformed(_) | :several_messages { fail Fallback.parts_may_be_hidden }

  match named[0].content {
    :location(location) => location
    :flawed(flaw) => fail Fallback.flawed_part(flaw)
  }
}

fn fall_back(routes: RoutingTable, call: Call, fallback: Fallback) -> Decision {
  if call.origin is some(origin) and routes.origins.get(origin) is some(point) {
    return Decision { point, basis: :by_origin(fallback) }
  }

  Decision { point: routes.default_point, basis: :by_default(fallback) }
}

pub proof fn order_of_areas_does_not_matter(a: RoutingTable, b: RoutingTable, call: Call) {
  require is_permutation(a.points, b.points)
  require a.origins == b.origins and a.default_point == b.default_point

  claim decide(a, call).point == decide(b, call).point
}

pub proof fn former_names_do_not_matter(a: RoutingTable, b: RoutingTable, call: Call) {
  require identical(a.points, b.points)
  require identical(a.origins, b.origins) and a.default_point == b.default_point

  claim decide(a, call) == decide(b, call)
}
