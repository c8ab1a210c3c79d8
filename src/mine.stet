// Where the mine is, which decides when its day changes.
import calls { Edit }
import server/backend { Staff, Tx }
import ../share/regions { Region }
import ./state { State }
import ./access

export query region(_admin: Staff, db: State) -> Region { db.region }

export mutation set_region(
  _admin: Staff,
  edit db: State,
  edit tx: Tx,
  change: Edit<Region>,
) -> Region {
  access.permit_admin(tx)
  db.region = change.over(db.region)
  db.region
}
