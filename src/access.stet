// Who is calling, and which rows they may reach. A statement takes each table from one of these
// functions, and the library adds the owner's condition, so a handler can't forget it.

import error
import json { Json }
import keys
import sql { Row }
import server/auth
import server/db { Tx }
import server/http { SignedIn, Staff }
import server/owned
import server/row_ids
import server/tables { Admits }
import server/verbs
import ./query_plans

// ## Callers

// In order of rank, since the library knows a role by its number.
pub type Role = member | staff
pub Role is Json
pub Role is Row

// The first migration adds this account, which is staff.
const admin_id: Str = "1"

data TokenOwner is Row { id: Int, role: Role }

// The admin's token is a setting. Every other is stored, as its hash.
pub fn sign_in(request: http.SignInRequest, admin_token: keys.Key) -> auth.SignIn<Text> {
  proof = auth.verify_key("ADMIN_TOKEN", request.bearer(), admin_token) catch e {
    return auth.key_unavailable(e)
  }

  if proof is not none {
    return auth.by_proof_lookup(proof, _ => :found(copy admin_id, Int(Role.staff)))
  }

  auth.by_hash(request.bearer(), hash => {
    owner = Accounts.whole().find_by_token<TokenOwner>("token_hash", hash) else return :unknown
    :found("{owner.id}", Int(owner.role))
  })
}

// What someone does at a depot. A buyer may also do all that a picker may.
pub type Job = picker | buyer
pub Job is Json
pub Job is Row

data Membership is Row { job: Job }
data DepotInPath { depot: Text }

// Someone who works at the depot in the path. Anyone else gets 404.
pub check Worker { depot: owned.TenantOf<InDepot> }

pub Worker is verbs.Caller<Text> {
  checks = ["works at the depot"]

  // In a change this locks the depot, so its writes take turns. What a handler has read, such as a
  // shelf's stock, is then still true when it commits.
  fn admit(take by: SignedIn<Text>, given: DepotInPath, edit tx: Tx) -> Worker {
    (depot, _) = Memberships.admit_in(edit tx, by.owner(), given.depot)
    query_plans.plan_for_any_depot(edit tx)
    Worker { depot }
  }
}

// A buyer at the depot in the path. Its pickers get 403.
pub check Buyer { pub readonly worker: Worker }

pub Buyer is verbs.Caller<Text> {
  checks = ["works at the depot", "buyer"]

  fn admit(take by: SignedIn<Text>, given: DepotInPath, edit tx: Tx) -> Buyer {
    (depot, membership) = Memberships.admit_in(edit tx, by.owner(), given.depot)
    if membership.job is not :buyer { fail error.forbidden("only a buyer may do that") }
    query_plans.plan_for_any_depot(edit tx)
    Buyer { worker: Worker { depot } }
  }
}

// ## Tables

pub type Accounts {}

Accounts is tables.OfMember {
  name = "account"
  member_column = "id"
}

pub fn accounts_for_staff(staff: Staff<Text>) -> sql.Writable<Accounts, sql.Everyone> {
  Accounts.whole().for_staff(staff)
}

pub type InDepot {}
pub InDepot is auth.TenantKind { name = "depot" }

pub type Depots {}

Depots is tables.OfTenant {
  Tenant = InDepot
  name = "depot"
  tenant_column = "id"
}

pub fn depots_for_staff(staff: Staff<Text>) -> sql.Writable<Depots, sql.Everyone> {
  Depots.whole().for_staff(staff)
}

pub fn Worker.own_depot(self) -> sql.Rows<Depots> { Depots.readable(@depot) }

pub type Memberships {}

Memberships is tables.OfTenant {
  Tenant = InDepot
  name = "membership"
  tenant_column = "depot_id"
}

Memberships is tables.Admits {
  Row = Membership
  member_column = "account_id"
}

pub fn memberships_for_staff(staff: Staff<Text>) -> sql.Writable<Memberships, sql.Everyone> {
  Memberships.whole().for_staff(staff)
}

pub type Products {}

Products is tables.OfTenant {
  Tenant = InDepot
  name = "product"
  tenant_column = "depot_id"
}

pub fn Worker.products(self) -> sql.Rows<Products> { Products.readable(@depot) }
pub fn Buyer.editable_products(self) -> sql.Writable<Products> { Products.writable(@worker.depot) }

pub type Movements {}

Movements is tables.OfTenant {
  Tenant = InDepot
  name = "movement"
  tenant_column = "depot_id"
}

pub fn Worker.movements(self) -> sql.Writable<Movements> { Movements.writable(@depot) }

// The same rows, for code that mustn't move stock.
pub fn Worker.ledger(self) -> sql.Rows<Movements> { Movements.readable(@depot) }

pub type Requests {}

Requests is tables.OfTenant {
  Tenant = InDepot
  name = "request"
  tenant_column = "depot_id"
  outlives = ["order_ref"]  // It's a customer's order, and has nothing to do with a supplier's.
}

pub fn Worker.requests(self) -> sql.Writable<Requests> { Requests.writable(@depot) }

pub type Rounds {}

Rounds is tables.OfTenant {
  Tenant = InDepot
  name = "round"
  tenant_column = "depot_id"
}

pub fn Worker.rounds(self) -> sql.Writable<Rounds> { Rounds.writable(@depot) }

pub type Picks {}

Picks is tables.OfTenant {
  Tenant = InDepot
  name = "pick"
  tenant_column = "depot_id"
}

pub fn Worker.picks(self) -> sql.Writable<Picks> { Picks.writable(@depot) }

// A change that replies with a pick's text has to have its `Id<Picks>`.
pub Picks is row_ids.Table {
  Key = Int
  fn column() -> row_ids.Column { Picks.whole().ids_in("id") }
}

// What each shelf has lent, and not had made good.
pub type LoanRows {}

LoanRows is tables.OfTenant {
  Tenant = InDepot
  name = "loan"
  tenant_column = "depot_id"
}

pub fn Worker.loans(self) -> sql.Writable<LoanRows> { LoanRows.writable(@depot) }

// The units that customers went without, and the shortage that each is blamed on.
pub type Shortfalls {}

Shortfalls is tables.OfTenant {
  Tenant = InDepot
  name = "shortfall"
  tenant_column = "depot_id"
}

pub fn Worker.shortfalls(self) -> sql.Writable<Shortfalls> { Shortfalls.writable(@depot) }

// The part of its request's shortfall that each substitute was picked for.
pub type PickCauses {}

PickCauses is tables.OfTenant {
  Tenant = InDepot
  name = "pick_cause"
  tenant_column = "depot_id"
}

pub fn Worker.pick_causes(self) -> sql.Writable<PickCauses> { PickCauses.writable(@depot) }

// The loans that were out when a shelf ran empty.
pub type Emptyings {}

Emptyings is tables.OfTenant {
  Tenant = InDepot
  name = "emptying"
  tenant_column = "depot_id"
}

pub fn Worker.emptyings(self) -> sql.Writable<Emptyings> { Emptyings.writable(@depot) }

pub type SupplierOrders {}

SupplierOrders is tables.OfTenant {
  Tenant = InDepot
  name = "supplier_order"
  tenant_column = "depot_id"
}

pub fn Worker.supplier_orders(self) -> sql.Rows<SupplierOrders> { SupplierOrders.readable(@depot) }

pub fn Buyer.editable_supplier_orders(self) -> sql.Writable<SupplierOrders> {
  SupplierOrders.writable(@worker.depot)
}

// What each supplier order has of each product.
pub type SupplierItems {}

SupplierItems is tables.OfTenant {
  Tenant = InDepot
  name = "supplier_item"
  tenant_column = "depot_id"
}

pub fn Worker.supplier_items(self) -> sql.Writable<SupplierItems> { SupplierItems.writable(@depot) }
