import test_tabs
import server/scenarios { wait }
import ./account { signed_in }
import ./helpers { march }
import ./main { play }
import ./overview
import ./people { invited }

test "an admin moves the mine to Queensland, where the day changes two hours sooner"
    with scenarios, test_tabs {
  play(() => {
    (pat, _) = invited("pat", :planner)
    wait(5h + 30m)
    expect pat.send(Server.overview.get()).today == march(1)
    moving = Server.mine.set_region(Edit.of(Region.western_australia, Region.queensland))
    expect pat.send(moving) fails e and e.kind is :forbidden

    tab = signed_in("admin").open_tab("/people")
    tab.type("Time zone", "Queensland (Brisbane)")
    tab.click("Save")
    expect pat.send(Server.overview.get()).today == march(2)
  })
}

test "each region's day changes at its own midnight, with summer time where it has that" {
  // Minutes after 00:00 UTC on 1 March, when the south is still on summer time.
  midnights: List<(Region, Int)> = [
    (:western_australia, 16 * 60),
    (:northern_territory, 14 * 60 + 30),
    (:south_australia, 13 * 60 + 30),
    (:queensland, 14 * 60),
    (:south_east, 13 * 60),
  ]

  expect midnights.map(it => it.0) == Region.all
  for (place, minutes) in midnights {
    var db = State {}
    db.region = place
    midnight = march(1).start_of_day() + 1m * minutes
    expect db.today(midnight - 1s) == march(1) and db.today(midnight) == march(2)
  }
}
