// Where the mine is, which decides when its day changes.
import calls { Edit }
import server/backend { Staff }
import ../share/regions { Region }
import ./state { State }

export query region(_admin: Staff, db: State) -> Region { db.region }

export mutation set_region(_admin: Staff, edit db: State, change: Edit<Region>) -> Region {
  db.region = change.over(db.region)
  db.region
}
