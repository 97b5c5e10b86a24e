// The plaza's name, time zone and layout.
import server/backend { User }
import ./layout { Layout }
import ./state { Plaza, PlazaName, State }

pub data Details { name: PlazaName, zone: Text, layout: Layout }

fn Details.new(plaza: Plaza) -> Details {
  Details { name: plaza.name, zone: plaza.zone, layout: plaza.layout }
}

export query show(_user: User, db: State) -> Details { Details(db.plaza) }
