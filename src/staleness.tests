import format
import ./impact { Effect }
import ./losses
import ./market { Delay, Refusal, Standing }
import ./samples { day, revised }

const refused: Standing = :shut_out(Refusal { objections: [:unlisted_buyer] })

fn later(date: Str) -> Standing { :pick_later(Delay { earliest_harvest: day(date) }) }

fn change(buyer: Code, effect: Effect, after: Standing, before: Standing = :open) -> MarketChange {
  MarketChange { buyer, effect, before, after }
}

fn lost(buyer: Code) -> MarketChange { change(buyer, :shut_out, refused) }

fn delayed(buyer: Code, until: Str = "2027-07-24") -> MarketChange {
  change(buyer, :delayed, later(until))
}

fn line(markets: List<MarketChange>, orchard: Str = "1", stranded: Bool = false) -> Affected {
  Affected {
    orchard,
    name: "East",
    grower: "ann",
    harvest_date: day("2027-06-30"),
    markets,
    other_buyers: [],
    stranded,
    pickings: [],
  }
}

fn losing(
  picking: Str,
  lost_buyers: List<Code>,
  stranded: Bool = false,
  bins_left: Int = 10,
) -> Affected {
  Affected { ..line([]), pickings: [losses.Loss { picking, bins_left, lost_buyers, stranded }] }
}

fn both(as_it_stands: Affected, as_closed: Affected? = none) -> Line {
  Line { as_it_stands: format.Flat(as_it_stands), as_closed }
}

fn of(lines: [Affected], edition: Int = 2, draft: Rulebook = samples.rules()) -> Text {
  Trail {}.with_page(edition, draft, lines.map(shown => both(shown))).fingerprint()
}

test "a fingerprint keeps its value, so that an upgrade makes no preview stale" {
  harmed = both(line([lost("nordic"), delayed("pacific")], stranded: true), losing("a", ["nordic"]))
  expect Trail {}.with_page(2, samples.rules(), [harmed]).fingerprint()
    == "e458047548df73f7593d73b1e288782b614ee91179a5cebcbbf70ed8a5dcd9bf"
}

test "harm changes the fingerprint in either way, and a harmless line as closed doesn't" {
  (harmless, harmed) = (line([]), line([lost("nordic")]))
  fingerprints = [
    both(harmless),
    both(harmed),
    both(harmless, harmed),
    both(harmed, harmed),
    both(harmed, harmless),
  ].map(shown => Trail {}.with_page(2, samples.rules(), [shown]).fingerprint())
  expect Set.of(fingerprints[..4]).size == 4 and fingerprints[4] == fingerprints[1]
}

test "the fingerprint changes with the edition, the draft and each part of the harm" {
  var corrected = samples.rules(), renamed = samples.rules()
  corrected.products["spino"].ingredients = ["oil"]
  renamed.buyers["nordic"].name = "North"

  var fingerprints: List<Text> = [of([]), of([], edition: 3)]
  for draft in [revised(2, 8), corrected, renamed] { fingerprints.push(of([], draft: draft)) }

  first = line([lost("nordic")], "0")
  fingerprints.push(of([first]))
  for second in [
    line([lost("nordic")]),
    line([lost("nordic")], "2"),
    line([lost("nordic")], stranded: true),
    line([], stranded: true),
    line([lost("pacific")]),
    line([lost("nordic"), lost("pacific")]),
    line([lost("nordic"), delayed("pacific")]),
    line([delayed("nordic"), lost("pacific")]),
    line([delayed("nordic")]),
    line([delayed("nordic", until: "2027-07-25")]),
    losing("a", ["nordic"]),
    losing("b", ["nordic"]),
    losing("a", ["pacific"]),
    losing("a", ["nordic", "pacific"]),
    losing("a", ["nordic"], stranded: true),
  ] {
    fingerprints.push(of([first, second]))
  }

  expect Set.of(fingerprints).size == fingerprints.size
}

test "nothing else in a preview changes the fingerprint" {
  shown = line([lost("nordic"), delayed("pacific")])
  objecting: Standing = :shut_out(Refusal { objections: [], has_more: true })
  harmless = [change("a", :unchanged, refused, refused), change("b", :eased, later("2027-07-01"))]
  for same in [
    Affected { ..shown, name: "West", harvest_date: day("2027-07-01") },
    Affected { ..shown, other_buyers: [impact.Alternative { buyer: "local", standing: :open }] },
    line([delayed("pacific"), lost("nordic")]),
    line([change("nordic", :shut_out, objecting), delayed("pacific")]),
    line([lost("nordic"), MarketChange { ..delayed("pacific"), before: later("2027-07-02") }]),
    line(shown.markets + harmless),
  ] {
    expect of([same, line(harmless, "2")]) == of([shown])
  }

  expect of([losing("a", ["nordic"], bins_left: 1)]) == of([losing("a", ["nordic"])])

  var resent = samples.rules()
  copper = try resent.buyers["nordic"].limits.swap_remove("copper")
  resent.buyers["nordic"].limits["copper"] = copper
  expect json.encode(resent) != json.encode(samples.rules()) and of([], draft: resent) == of([])
}

test "it doesn't matter where the pages break" (pages: List<List<Bool>>) {
  var trail = Trail {}, whole = List<Affected>()
  for marks in pages + [[]] {
    lines = marks.map(stranded => line([], "{whole.size}", stranded))
    trail = trail.with_page(2, samples.rules(), lines.map(shown => both(shown)))
    whole.extend(lines)
  }

  expect trail.fingerprint() == of(whole) and trail.fingerprint() != trail.digest
}

test "a page that was of another draft spoils the fingerprint, even if it showed nothing" {
  odd_one = each(0..3)
  var trail = Trail {}
  for page in 0..3 {
    trail = trail.with_page(2, if page == odd_one { revised(0, 7) } else { samples.rules() }, [])
  }

  expect trail.fingerprint() != of([]) and trail.fingerprint() != of([], draft: revised(0, 7))
}
