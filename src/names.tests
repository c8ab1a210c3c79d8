// Names that look the same on the screen have to be the same to the app.
import server/scenarios
import ../share/fleet { UpdateDetails }
import ./helpers { add_truck, add_update, details_of }
import ./main { play }
import ./people { invited }
import ./truck_list
import ./truck_report
import ./updates

with scenarios

test "a truck gets its model's updates, even if the model was typed with a second space" {
  play(() => {
    ((pat, _), (sam, _)) = (invited("pat", :planner), invited("sam", :software))
    _ = add_truck(pat, "HT-1", "Cat 793F")
    _ = sam.send(Server.updates.add(UpdateDetails {
      ..details_of("Brakes", 30, 9),
      models: ["Cat 793F"],
    }))

    second = add_truck(pat, "HT-2", "Cat  793F")
    expect pat.send(Server.truck_report.get(second)).workload.jobs.map(it => copy it.name)
      == ["Brakes"]
  })
}

// ## Drawn ways of writing one name, as typing and pasting give them

table Space | text: Str {
  plain     | " "
  double    | "  "
  no_break  | "\u{a0}"
  narrow    | "\u{202f}"
  tab       | "\t"
}

table Dash | text: Str {
  plain    | "-"
  no_break | "\u{2011}"
  en       | "\u{2013}"
}

table Hidden  | text: Str {
  nothing     | ""
  zero_width  | "\u{200b}"
  soft_hyphen | "\u{ad}"
  direction   | "\u{200e}"
}

data Spelling { space: Space, dash: Dash, hidden: Hidden, has_ends: Bool, is_upper: Bool }

// This reads as "Cat 793-" and then the digit.
fn Spelling.name(self, digit: Int) -> Text {
  (make, end) = (if @is_upper { "CAT" } else { "Cat" }, if @has_ends { " " } else { "" })
  "{@hidden.text}{end}{make}{@space.text}{@hidden.text}793{@dash.text}{digit}{end}"
}

test "names are the same just when they read the same" (first: Spelling, second: Spelling) {
  set_time_limit(2m)
  play(() => {
    ((pat, _), (sam, _)) = (invited("pat", :planner), invited("sam", :software))
    (name, alike, unlike) = (first.name(1), second.name(1), second.name(2))
    _ = add_truck(pat, name, name)
    models = pat.send(Server.truck_list.get()).models
    _ = sam.send(Server.updates.add(UpdateDetails { ..details_of(name, 30, 9), models }))

    (_, _) = (add_truck(pat, "HT-2", alike), add_truck(pat, unlike, unlike))
    fleet = pat.send(Server.truck_list.get())
    expect fleet.trucks.map(it => it.to_install) == [1, 1, 0] and fleet.models.size == 2

    expect add_truck(pat, alike) fails e and e.field == "number"
    expect add_update(sam, alike, 30, 9) fails e and e.field == "name"
    expect add_update(sam, unlike, 30, 9) succeeds
  })
}
