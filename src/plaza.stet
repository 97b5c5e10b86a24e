// The plaza's name, time zone and layout.
import calls { Edit }
import tzdata
import server/backend { User }
import ./access
import ./layout { Layout }
import ./state { Plaza, PlazaName, State }

pub data Details { name: PlazaName, zone: Text, layout: Layout }

fn Details.new(plaza: Plaza) -> Details {
  Details { name: plaza.name, zone: plaza.zone, layout: plaza.layout }
}

export query show(_user: User, db: State) -> Details { Details(db.plaza) }

export query zones(_user: User) -> List<Text> { tzdata.names() }

export mutation change(user: User, edit db: State, change: Edit<Details>) -> Details {
  access.check_admin(user)
  Details { name, zone, layout } = change.over(Details(db.plaza))
  if tzdata.load(zone) is none {
    fail calls.invalid("Choose a time zone, such as America/Chicago.", field: "zone")
  }

  db.plaza = Plaza { name, zone, layout }
  Details(db.plaza)
}
