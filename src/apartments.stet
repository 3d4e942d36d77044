// Apartments, the items in their rooms, and when each item was installed.
import error
import json { Json }
import sql { Row }
import unicode
import server/db { Page, Tx }
import server/http { Created }
import server/row
import server/row_ids { Id }
import server/verbs { Verbs }
import ./access { Apartments, Items, Landlord, User }
import ./fields { Name, Paging }
import ./rules/charges { Item }
import ./rules/life { Installation, LifeMonths }
import ./rules/units { Day }

pub fn add_routes(edit router: http.Router<Text>) {
  router.change("POST /apartments", add_apartment)
  router.read("GET /apartments", list_apartments)
  router.change("POST /apartments/:id/items", add_item)
  router.query("GET /apartments/:id/items", list_items)
  router.query("GET /items/:id/installations", list_installations)
  router.change("PUT /items/:id/installations/:day", set_installation)
  router.change("DELETE /items/:id/installations/:day", remove_installation)
}

data NewApartment is Json { name: Name }
pub data Apartment is Json, Row { id: Id<Apartments>, name: Text }

fn add_apartment(landlord: Landlord, edit tx: Tx, new: NewApartment) -> Created<Apartment> {
  added = tx.execute_one<Apartment>("""
    insert into {access.all_apartments(landlord)} (name) values ({new.name})
    on conflict (name) do nothing returning *
    """)
  Created(added else fail error.conflict("an apartment has that name", code: "name_taken"))
}

fn list_apartments(user: User, paging: Paging) -> Page<Apartment> {
  db.page<Apartment>(access.visible_apartments(user), "id", paging.page())
}

const max_items_per_apartment = 500

data NewItem is Json { room: Name, name: Name, installed_on: Day, useful_life_months: LifeMonths }

// If one carpet were listed under two spellings, its move-in damage would protect only one of them.
fn NewItem.name_key(self) -> Text {
  json.encode([unicode.name_key(@room), unicode.name_key(@name)])
}

fn add_item(landlord: Landlord, edit tx: Tx, id: Id<Apartments>, new: NewItem) -> Created<Item> {
  _ = error.found(tx.find<Apartment>(access.all_apartments(landlord), id))
  items = access.all_items(landlord)
  count = row.required(tx.one<Int>("select count(*) from {items} where apartment_id = {id}"))
  if count >= max_items_per_apartment {
    fail error.conflict("an apartment may have {max_items_per_apartment} items", code: "over_quota")
  }

  item = tx.execute_one<Item>("""
    insert into {items} (apartment_id, room, name, name_key)
    values ({id}, {new.room}, {new.name}, {new.name_key()})
    on conflict (apartment_id, name_key) do nothing returning *
    """)
    else fail error.conflict("that room has an item of that name", code: "name_taken")
  lifespan = Lifespan { useful_life_months: new.useful_life_months }
  set_installation(landlord, edit tx, item.id, new.installed_on, lifespan)
  Created(item)
}

fn list_items(user: User, edit tx: Tx, id: Id<Apartments>, paging: Paging) -> Page<Item> {
  _ = error.found(tx.find<Apartment>(access.visible_apartments(user), id))
  tx.page<Item>(access.visible_items(user).where("apartment_id = {id}"), "id", paging.page())
}

fn list_installations(
  user: User,
  edit tx: Tx,
  id: Id<Items>,
  paging: Paging,
) -> Page<Installation> {
  _ = error.found(tx.find<Item>(access.visible_items(user), id))
  installations = access.visible_installations(user).where("item_id = {id}")
  tx.page<Installation>(installations, "installed_on", paging.page())
}

data Lifespan is Json { useful_life_months: LifeMonths }

// Records that the item was put in new on that day, or corrects how long that one should last.
fn set_installation(landlord: Landlord, edit tx: Tx, id: Id<Items>, day: Day, lifespan: Lifespan) {
  _ = error.found(tx.find<Item>(access.all_items(landlord), id))
  tx.execute("""
    insert into {access.all_installations(landlord)} (item_id, installed_on, useful_life_months)
    values ({id}, {day}, {lifespan.useful_life_months})
    on conflict (item_id, installed_on)
    do update set useful_life_months = excluded.useful_life_months
    """)
}

fn remove_installation(landlord: Landlord, edit tx: Tx, id: Id<Items>, day: Day) {
  tx.must_change("""
    delete from {access.all_installations(landlord)} where item_id = {id} and installed_on = {day}
    """)
}
