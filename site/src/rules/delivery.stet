// The deliveries that the kitchen is waiting for.
import ./clock { Minute }
import ./recipes { Supply }
import ./stock { Stock }

// A delivery that hasn't come yet. It's late if it's `due` after it was `promised`. Its id is
// its place in the drill's script.
pub data Delivery { key id: Int, supply: Supply, amount: Size, promised: Minute, due: Minute }

// The stock that there would be at `time`, if the deliveries came when they're due.
pub fn stock_by(stock: Stock, deliveries: [Delivery], time: Minute) -> Stock {
  var later = stock
  for delivery in deliveries {
    if delivery.due <= time { later.add(delivery.supply, delivery.amount) }
  }

  later
}
