import test_tabs { BoundingBox, BrowserTab, css, open_blank_tab, open_tab, wait }
import ../helpers { cards, open_season }
import ../rules/amounts { Reading }
import ../rules/entries { day }
import ../rules/season { Season }

with test_tabs

fn open_wide() -> BrowserTab {
  tab = open_tab("/")
  tab.resize(1440, 1000)
  tab
}

fn carry(tab: BrowserTab, tag: Int, over: Str) {
  tab.point_at(css("#lot-{tag} .figure"), 20.0, 10.0)
  tab.pointer_down()
  tab.point_at(css(over), 30.0, 15.0)
}

test "dropping a card on another combines them, and the wetter one earns no more" {
  tab = open_wide()
  expect tab.has_text(css(".example"), "Drag lot 18 onto lot 19")
  carry(tab, 18, "#lot-19")
  expect tab.texts(css(".carried small")) == ["Combine them"]
  tab.pointer_up()
  expect cards(tab, "receiving") == ["Lot 19 440.0 kg", "Lot 20 132.5 kg"]
  expect tab.texts(css("#lot-19 .owners li")) == ["Amparo Quintero 50.0%", "Jairo Perdomo 50.0%"]
  expect not tab.has_text(css(".example"), "Drag lot 18 onto lot 19")
}

test "dropping a card in the next stage asks for what that needs, and moves nothing yet" {
  tab = open_wide()
  for (tag, over, title) in [
    (18, "#lot-16", "Drying: lot 18"),
    (14, ".stage-hulling", "Lot 14 is held"),
    (9, ".stage-sold", "Sell lot 9"),
  ] {
    carry(tab, tag, over)
    tab.pointer_up()
    expect tab.texts(css("dialog h2")) == [title]
    tab.press("escape")
  }

  expect tab.is_disabled("Undo")
}

test "a drop that isn't allowed says why" {
  tab = open_wide()
  for (tag, over, why) in [
    (18, ".stage-hulling", "A lot moves forward one stage at a time."),
    (11, ".stage-drying", "A lot moves forward one stage at a time."),
    (16, "#lot-14", "A held lot stays as it is until someone records a reason."),
    (8, "#lot-9", "Only lots in the same stage and of the same grade can be combined."),
  ] {
    carry(tab, tag, over)
    expect tab.texts(css(".carried small")) == [why]
    tab.pointer_up()
  }

  expect tab.is_disabled("Undo") and tab.count(css("dialog")) == 0
}

test "Escape gives up a drag" {
  tab = open_wide()
  carry(tab, 18, "#lot-19")
  tab.press("escape")
  expect tab.count(css(".carried")) == 0
  tab.pointer_up()
  expect cards(tab, "receiving").size == 3
}

test "a card that's undone in the air isn't dropped" {
  tab = open_wide()
  carry(tab, 18, "#lot-19")
  tab.pointer_up()
  carry(tab, 19, ".stage-drying")
  tab.press("ctrl+z")
  tab.pointer_up()
  expect tab.count(css("dialog, .carried")) == 0 and cards(tab, "receiving").size == 3
}

test "a finger lifts a card by resting on it" {
  tab = open_blank_tab()
  tab.add_touch_screen()
  tab.resize(1440, 1000)
  tab.visit("/")
  tab.finger_down(css("#lot-18 .figure"), 20.0, 10.0)
  wait(1s)
  tab.finger_move(css("#lot-19"), 30.0, 15.0)
  tab.finger_up()
  expect cards(tab, "receiving") == ["Lot 19 440.0 kg", "Lot 20 132.5 kg"]
}

fn open_twelve_deliveries(width: Int, height: Int) -> BrowserTab {
  var season = Season("Test harvest")
  for farm in 1..=12 {
    season.record(day, :deliver("Farmer {farm}", Reading { weight: 50.0, moisture: 12.0 }))
  }

  tab = open_season(season, "/")
  tab.resize(width, height)
  tab.scroll_by(css("html"), 0.0, 700.0)
  tab
}

test "a card that's let go on the top bar stays as it was" {
  set_time_limit(2m)
  tab = open_twelve_deliveries(1280, 800)
  for x in [tab.bounding_box(css(".brand")).x, tab.bounding_box(css(".stage-drying")).x] {
    tab.point_at(css("#lot-6 .figure"), 20.0, 10.0)
    tab.pointer_down()
    tab.point_at(css(".shell > header"), x + 40.0, 25.0)
    tab.pointer_up()
    expect tab.count(css("dialog")) == 0
    expect tab.texts(css(".figure")) == List.filled(12, Text("50.0 kg"))
  }

  carry(tab, 6, "#lot-5")
  tab.pointer_up()
  expect tab.texts(css("#lot-5 .figure")) == ["100.0 kg"]
}

fn is_in(box: BoundingBox, x: F64, y: F64) -> Bool {
  box.x <= x < box.x + box.width and box.y <= y < box.y + box.height
}

// On a phone, one bar is at the bottom and most of the columns are off to the side.
test "wherever the pointer goes, the target is just what can be seen under it" {
  set_time_limit(3m)
  (width, height) = each((1280, 800), (390, 844))
  tab = open_twelve_deliveries(width, height)
  tab.point_at(css("#lot-5 .figure"), 20.0, 10.0)
  tab.pointer_down()
  for x in [8.0, 120.0, 320.0, F64(width - 20)] {
    for y in [25.0, 180.0, 520.0, F64(height - 25)] {
      tab.point_at(css(".shell > header"), x, y)
      is_in_sight = is_in(tab.bounding_box(css(".stages")), x, y)
        and not tab.bounding_boxes(css(".shell > header, nav")).any(bar => is_in(bar, x, y))
      under = tab.bounding_boxes(css(".lot:not(#lot-5), .stage-drying"))
        .filter(box => is_in_sight and is_in(box, x, y))
      expect tab.count(css(".target")) == under.size
      if under is [box] { expect tab.bounding_box(css(".target")) == box }
    }
  }
}

// A test's pointer can't leave the window, so the window shrinks away from it.
test "a card that's let go outside the window stays as it was" {
  tab = open_twelve_deliveries(1280, 800)
  carry(tab, 5, "#lot-7")
  expect tab.texts(css(".target h3")) == ["Lot 7"]
  tab.resize(1280, 300)
  tab.pointer_up()
  expect tab.count(css("dialog, .carried")) == 0 and tab.is_disabled("Undo")
}
