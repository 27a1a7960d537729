// The report's chart of how many vases reached each day.
import test_tabs { BrowserTab, css }
import server/scenarios
import ./account_helpers { signed_in }
import ./helpers {
  alike, empty_room, jump, next_day, room_with, set_up, signed_in_again, usual_room,
}
import ./judging
import ./main { play }
import ./vase { Vote }

test "a variety's report shows how many vases reached each day" with scenarios, test_tabs {
  set_time_limit(2m)
  play(() => {
    room = room_with(2)
    _ = set_up(room.keeper, room.gerda_id, "Red Naomi", 1)
    _ = set_up(room.keeper, room.gerda_id, "Avalanche", 4)
    room.test_vases([0, 4, 1, 2, 2, 3])
    tab = room.gerda.open_tab("/")
    tab.click("Avalanche")
    expect tab.texts(css(".days")) == ["2 days"]
    expect tab.texts(css(".vase-number strong")) == [7, 6, 5, 4, 2, 1].map(n => Text("Vase {n}"))
    expect tab.texts(css(".life")) == ["0 so far", "3 days", "2 days", "2 days", "4 days", "0 days"]
    expect tab.texts(css(".day .count")) == ["5", "4", "4", "2", "1", "0"]
    expect tab.texts(css(".day.promised .label")) == ["0", "1", "2"]

    // Four vases in five reach day 2, so its bar just touches the line.
    (bars, line) = (tab.bounding_boxes(css(".bar")), tab.bounding_box(css(".threshold")))
    expect (bars[2].y - line.y).abs() < 2.0
    expect (bars[3].height / bars[0].height - 0.4).abs() < 0.01
  })
}

test "the chart's label is in view and clear of every count, even on a phone"
    with scenarios, test_tabs {
  set_time_limit(2m)
  play(() => {
    room = usual_room()

    // With a long life, the chart is wider than a phone.
    if each(false, true) { signed_in_again(room).test_batches([alike(1, 25)]) }
    tab = signed_in_again(room).gerda.open_tab("/results/1")
    for width in [320, 390, 1280] {
      tab.resize(width, 800)
      label = tab.bounding_box(css(".threshold span", text: "4 in 5"))
      (chart, counts) = (tab.bounding_box(css(".chart")), tab.bounding_boxes(css(".count")))
      expect counts.size >= 13 and not counts.any(count => count.overlaps(label))
      expect chart.x <= label.x and label.x + label.width <= chart.x + chart.width
    }
  })
}

// Each of the chart's numbers has to be at least this many pixels from the next.
const clear_gap = 8.0

fn expect_readable_chart(tab: BrowserTab) {
  label = tab.bounding_box(css(".threshold span", text: "4 in 5"))
  for row in [css(".day .count"), css(".day .label")] {
    numbers = tab.bounding_boxes(row)
    expect not numbers.any(number => number.overlaps(label))
    for index in 1..numbers.size {
      expect numbers[index].x - (numbers[index - 1].x + numbers[index - 1].width) >= clear_gap
    }
  }

  expect not tab.overflows_horizontally(css("html"))
}

test "on a phone, the counts of 100 vases stand apart, and the page doesn't scroll sideways"
    with scenarios, test_tabs {
  set_time_limit(2m)
  play(() => {
    room = empty_room()
    room.test_batches(List.filled(5, alike(20, 11)))
    tab = room.gerda.open_tab("/results/1")
    tab.resize(390, 800)
    expect tab.texts(css(".day .count")) == List.filled(12, Text("100")) + ["0"]
    expect_readable_chart(tab)
  })
}

test "the chart's numbers stand apart, for any number of digits and any width of screen"
    with scenarios, test_tabs {
  set_time_limit(5m)
  play(() => {
    room = empty_room()
    (count, life) = each((8, 3), (8, 120), (88, 20), (104, 20), (1008, 20))
    for _ in 0..count / 8 { _ = set_up(room.keeper, room.gerda_id, "Avalanche", 8) }
    for (days, vote) in [(life, Vote.keep), (1, :discard(none))] {
      jump(days)
      jan = signed_in("jan")
      date = jan.send(Server.judging.round()).date
      for number in 1..=count { jan.send(Server.judging.vote(number, date, vote)) }
    }

    next_day()
    tab = signed_in("gerda").open_tab("/results/1")
    expect tab.texts(css(".day .count")) == List.filled(life + 1, Text("{count}")) + ["0"]
    for width in [320, 390, 800, 1280] {
      tab.resize(width, 800)
      expect_readable_chart(tab)
    }
  })
}
