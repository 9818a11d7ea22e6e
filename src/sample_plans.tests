// Plans that are written out, for the tests of several rules to vary.

const grey_crag_file: [u8] = embed "../plans/grey-crag.txt"
const escapes_file: [u8] = embed "../plans/escapes.txt"

pub fn grey_crag() -> Text { grey_crag_file.utf8_lossy() }
pub fn grey_crag_with_escapes() -> Text { escapes_file.utf8_lossy() }

// The card for Grey Crag with its escapes, at check_card's 200 trials. A test that varies the plan
// gives just the lines that change. A trail's luck goes by its place in the plan, so adding or
// removing an escape can also move a later trail's times by a minute or two.
pub fn grey_crag_card(top: Str = usual_top, escapes: Str = usual_escapes) -> Text {
  "{top}\n{"-".repeat(50)}\n{escapes}"
}

pub const usual_bracket = "(last bus 16:45, dark 17:50, 10 min spare)"

// All that's above the panel of escapes.
pub const usual_top = """
  Grey Crag round, 14 October
  Start 08:30. Be down by 16:35.
  (last bus 16:45, dark 17:50, 10 min spare)
  The whole route is on time in 76% of trials.
  That's under 95%: be ready to take a shortcut.
  --------------------------------------------------
  Junction    Arrive  Range        Rest  Leave by
  Bus stop     08:30                        08:06
  Footbridge   09:19  09:14-09:24           09:01
  Larch hut    10:36  10:22-10:48    15     10:38
  Windy col    11:56  11:37-12:16    10     12:01
  Grey Crag    12:46  12:25-13:09    30     13:18
  Tarn         14:18  13:49-14:43    10     14:33
  Bus stop     16:13  15:33-16:49
  --------------------------------------------------
  Larch hut: after 12:51 take Forest road.
    Until then, Miners' path at Windy col and Steps
    at Tarn will do.
    Last chance 14:56, to Bus stop.
  Windy col: after 12:30 take Miners' path.
    Until then, Steps at Tarn will do.
    Last chance 14:14, to Tarn, then take Steps at
    Tarn.
  Tarn: after 14:33 take Steps.
    Last chance 15:04, to Bus stop.
  """

pub const usual_escapes = """
  Windy col: after 14:14 head for Mill inn.
    Last chance 15:37, by Miners' path at Windy col
    and Beck path at Tarn.
  Grey Crag: after 15:08 escape by North ridge.
    Until then, Beck path at Tarn will do.
    Last chance 15:25, to Oberdorf.
    Be there by 17:20 (last bus 17:30).
  Tarn: after 15:04 escape by Beck path.
    Until then, Steps at Tarn will do.
    Last chance 16:27, to Mill inn.
    Be there by 17:40 (no bus).
  """

// Each section usually takes Bo an hour, and Ann half of that.
pub const level_walk = """
  bus 12:00
  walker Ann, 6 km/h
  walker Bo, 3 km/h
  start Inn, 9:00
  section Mühle, 3 km
    rest 20 min
  section Station, 3 km
  """

pub const summit_walk = """
  bus 15:00
  walker Ann, 4 km/h
  start Village, 09:00
  section Summit, 5 km, up 1200 m
  section Village, 5 km, down 1200 m
  """

pub fn summit_walk_with(lines: Str) -> Text {
  """
    bus 17:00
    walker Ann, 4 km/h
    start Village, 09:00
    section Summit, 5 km, up 600 m
    {lines}
    section Bus stop, 5 km, down 600 m
    """
}

pub const short_plan = "bus 16:00\nwalker Ann, 4 km/h\nstart Inn, 9:00\nsection Hut, 2 km\n"

pub fn plan_with(parts: [Str]) -> Text { "{short_plan}{parts.join(", ")}\nsection Bus, 9 km" }
