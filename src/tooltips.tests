// What a tooltip says has to be within reach without a mouse, on every screen.
import test_tabs { css }
import server/scenarios
import ./helpers { next_day, room_with }
import ./main { play }

test "a grower can read a day's votes, and why a figure is early, with only a keyboard"
    with scenarios, test_tabs {
  set_time_limit(2m)
  play(() => {
    room = room_with(1)
    room.vote("kdd")
    next_day()
    tab = room.gerda.open_tab("/results/1")
    var seen = List<Text>()
    for _ in 0..30 {
      tab.press("tab")
      if tab.count(css("summary:focus")) > 0 { tab.press("enter") }
      seen.append(tab.texts(css("[role=tooltip], details[open] li")))
    }

    expect seen.has("Day 0: 1 keep, 2 discard")
    expect seen.has("It rests on fewer than five finished vases.")
  })
}

test "no screen has a tooltip that's only for a mouse" with scenarios, test_tabs {
  set_time_limit(2m)
  play(() => {
    room = room_with(2)
    room.vote("kdw kkd")
    next_day()

    // A summary opens to show what its tooltips say, and the chart prints its figures.
    mouse_only = css("[data-tip]:not(a, button, [tabindex='0'], summary *, .plot *)")
    expect room.judges[0].open_tab("/round").count(mouse_only) == 0
    expect room.gerda.open_tab("/results").count(mouse_only) == 0
    tab = room.keeper.open_tab("/")
    paths: List<Text> = [
      "/room", "/batches", "/batches/new", "/batches/1", "/batches/1/label", "/batches/1/cards",
      "/growers", "/growers/{room.gerda_id}", "/results/1", "/people", "/account",
    ]

    var at_fault = List<Text>()
    for path in paths {
      tab.visit(path)
      if tab.count(mouse_only) > 0 { at_fault.push(path) }
    }

    expect at_fault.is_empty()
  })
}
