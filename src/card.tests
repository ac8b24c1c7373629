import ./pair_rules { Hand }
import ./show_file

const ann_left = Hand { performer: 0, side: :left }
const ann_right = Hand { performer: 0, side: :right }
const ben_left = Hand { performer: 1, side: :left }

// Returns the numbers of the scenes on Ann's card and on Ben's, if these hands play the characters.
fn scenes_on_cards(scenes: Str, hands: [Hand]) -> List<List<Int>> {
  show = show_file.parse("""
    performers Ann, Ben
    puppet Punch: on 4s, off 2s
    puppet Judy: on 7s, off 3s
    {scenes}
    """)
  timeline = show.timeline()
  pages = cue_sheet.pages(show, timeline, hands, lineup.lineups(show, timeline, hands))
  List.filled_by(2, performer => entries(show, pages, performer).map(entry => entry.scene + 1))
}

// The same, for four scenes of which the middle two are empty, with a break before the last.
fn after_music(first: Str, pause: Int, last: Str, hands: [Hand]) -> List<List<Int>> {
  scenes = """
    scene A, 1m: {first}
    scene B, 1m:
    scene C, 1m:
    break {pause}s
    scene D, 1m: {last}
    """
  scenes_on_cards(scenes, hands)
}

test "a change of puppet keeps the first scene of a rest, unless it fits in the last break" {
  expect after_music("Punch", 8, "Judy", [ann_left, ann_left]) == [[1, 2, 4], []]
  expect after_music("Punch", 9, "Judy", [ann_left, ann_left]) == [[1, 4], []]
}

test "a puppet that stays on needs no time" {
  expect after_music("Punch", 0, "Punch", [ann_right, ann_right]) == [[1, 4], []]
}

test "a giver's card has the handover, and the scene to take the puppet off if that can't wait" {
  expect after_music("Judy", 10, "Judy", [ann_right, ben_left]) == [[1, 4], [4]]
  expect after_music("Judy", each(7, 9), "Judy", [ann_right, ben_left]) == [[1, 2, 4], [4]]
  expect after_music("Judy", 6, "Judy", [ann_right, ben_left]) == [[1, 2, 4], [2, 4]]
}

test "a puppet that goes to the same performer's other hand is a change too" {
  expect after_music("Judy", 9, "Judy", [ann_left, ann_right]) == [[1, 2, 4], []]
  expect after_music("Judy", 10, "Judy", [ann_left, ann_right]) == [[1, 4], []]
}

test "a first puppet that's too slow for its break is named in scene 1" {
  expect after_music("Punch", 6, "Judy", [ann_left, ben_left]) == [[1], [1, 4]]
  expect after_music("Punch", 7, "Judy", [ann_left, ben_left]) == [[1], [4]]
}

test "a hand that waits for a puppet is told when it comes free, and not while it waits" {
  scenes = ["Judy", "", "Judy", "", "", "Judy"].map(cast => "scene A, 1m: {cast}").join("\n")
  expect scenes_on_cards(scenes, [ann_left, ann_left, ben_left]) == [[1, 3, 4, 6], [4, 6]]
}
