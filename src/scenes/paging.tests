// Lists that come in pages.
import server/scenarios
import ./helpers/api { accept_weekends, add_quote, Home, log_in, with_server }
import ./helpers/cases { Case, set_up }
import ./helpers/rain { in_2020 }

with scenarios

const three_weekends = Case {
  farm: in_2020(6).on("2020-06-06", "_ _ 18").on("2020-06-13", "_ _ 18").on("2020-06-20", "_ _ 18"),
}

test "a list of three comes as a page of two, and then the third" {
  with_server(() => {
    owner = log_in("olive")
    farm = set_up(owner, three_weekends).farm
    expect accept_weekends(owner, farm).int_at("accepted") == 3
    for _ in 0..2 { _ = add_quote(owner, farm, Home {}) }

    lists: List<(Text, Str)> = [
      ("/gauges", "gauges"),
      ("/review", "gauges"),
      ("/quotes", "quotes"),
      ("/gauges/{farm}/decisions", "decisions"),
    ]
    for (path, items) in lists {
      (whole, first) = (owner.get(path), owner.get("{path}?limit=2"))
      expect whole.int_at("{items}.size") == 3
      expect first.json_at(items) == "[{whole.json_at("{items}.0")},{whole.json_at("{items}.1")}]"

      last = owner.get("{path}?limit=2&from={first.text_at("next")}")
      expect last.json_at(items) == "[{whole.json_at("{items}.2")}]"
      expect last.json_at("next") == "null"
    }
  })
}

test "a page has from 1 to 200 items, or to 20 if each takes a preview" {
  with_server(() => {
    owner = log_in("olive")
    farm = set_up(owner, three_weekends).farm
    limits: List<(Text, Int)> = [
      ("/gauges", 200),
      ("/quotes", 200),
      ("/gauges/{farm}/decisions", 200),
      ("/review", 20),
      ("/gauges/{farm}/repairs", 20),
    ]
    for (path, largest) in limits {
      statuses =
        [0, 1, largest, largest + 1].map(limit => owner.get("{path}?limit={limit}").status())
      expect statuses == [400, 200, 200, 400]
    }
  })
}
