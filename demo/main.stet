// A day in one region of a chain. A customer in Leeds asks for a coat that isn't there in her size,
// and the program says whenever another branch gains or loses one to spare.
import stockmatch { Branch, Change, Item, Join, Line, Region, Request, Stock }

const north: Region = 1
const leeds: Branch = 0
const york: Branch = 1
const hull: Branch = 2
const branch_names = ["Leeds", "York", "Hull"]
const coat = Item { style: 4711, size: 12 }

fn coats_at(branch: Branch) -> Line { Line { branch, item: coat } }

// Every branch keeps one in the window.
fn stock_of(on_hand: i32) -> Stock { Stock { region: north, on_hand, for_display: 1 } }

fn announce(edit join: Join, event: Str, batch: [Change]) {
  delta = join.apply(batch)
  Console.print(event)
  for lost in delta.lost {
    Console.print("  request {lost.request} loses {branch_names[Int(lost.branch)]}")
  }

  for gained in delta.gained {
    Console.print("  request {gained.request} gains {branch_names[Int(gained.branch)]}")
  }
}

fn main() {
  var join = Join.new()
  announce(edit join, "The branches open.", [
    :add_stock(coats_at(leeds), stock_of(0)),
    :add_stock(coats_at(york), stock_of(2)),
    :add_stock(coats_at(hull), stock_of(1)),
  ])

  announce(edit join, "A customer asks in Leeds.", [
    :add_request(1, Request { item: coat, region: north, asked_at: leeds }),
  ])

  announce(edit join, "York sells its spare coat, but the sale is voided.", [
    :correct_stock(coats_at(york), stock_of(1)),
    :correct_stock(coats_at(york), stock_of(2)),
  ])

  announce(edit join, "York sells it after all, and Hull gets a delivery.", [
    :correct_stock(coats_at(york), stock_of(1)),
    :correct_stock(coats_at(hull), stock_of(4)),
  ])

  announce(edit join, "The customer collects a coat in Hull.", [
    :correct_stock(coats_at(hull), stock_of(3)),
    :withdraw_request(1),
  ])
}
