// What the screens about updates show.
import time { Date }
import server/backend { Now, User }
import ../share/fleet { UpdateDetails }
import ./access
import ./state { State }
import ./trucks

pub data ListedUpdate { key id: Text, details: UpdateDetails, is_withdrawn: Bool }

pub data UpdateList {
  today: Date,
  updates: List<ListedUpdate>,
  models: List<Text>,
  may_change: Bool,
}

export query list(user: User, db: State, now: Now) -> UpdateList {
  updates = db.updates.all().map(row => {
    update = row.value()
    ListedUpdate { id: row.key(), details: update.details, is_withdrawn: update.is_withdrawn }
  })

  UpdateList {
    today: db.today(now),
    updates,
    models: trucks.models(db),
    may_change: access.may(user, :change_updates),
  }
}
