// The shop's front: its name, its prices and whether it's taking orders.
import calls { Edit }
import server/backend { User }
import ../share/storefront { Shop }
import ./access
import ./state { State }

pub data Front { shop: Shop, free_slots: Int }

export query front(_user: User?, db: State) -> Front by anyone {
  Front { shop: db.shop, free_slots: max(0, db.shop.slots - db.slots_taken()) }
}

// Commissions keep the prices that they were ordered at, so this changes none of them.
// allow(mass-assignment): the animator sets every field of the shop.
export mutation save(user: User, edit db: State, change: Edit<Shop>) -> Shop {
  access.check_is_animator(user)
  db.shop = change.over(db.shop)
  db.shop
}

// The same shop as `front` has. This refuses everyone else, so that they don't get the form.
export query settings(user: User, db: State) -> Shop {
  access.check_is_animator(user)
  db.shop
}
