// The shop's front: its name, its prices and whether it's taking orders.
import server/backend { User }
import ../share/storefront { Shop }
import ./state { State }

pub data Front { shop: Shop }

export query front(_user: User?, db: State) -> Front by anyone { Front { shop: db.shop } }
