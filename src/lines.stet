// A line is the part of an order that's for one wine.
import json { Json }
import sql { Row }
import ./access { Reach }
import ./fields { Price }

pub type Packing = cases | loose
pub Packing is Json
pub Packing is Row

pub data Line is Json, Row {
  id: Int,
  order_id: Int,
  customer_id: Int,
  wine_id: Int,
  packing: Packing,
  volume_ml: Int,
  bottle_price_cents: Price,  // the wine's price when it was ordered
  total_cents: Int,
}

pub fn within(reach: Reach) -> sql.Rows<Line> { "select * from {reach.lines()}" }
