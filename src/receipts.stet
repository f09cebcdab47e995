// Divides a batch's oil among its loads.
import json { Json }
import ./loads { Litres, Load, Thousandths }

pub data Receipt {
  load: Load,
  batch: Int,
  batch_weight: Thousandths,
  batch_oil: Litres,
  share: Thousandths,
}

// What became of a load, for good.
pub type Outcome = pressed(Receipt) | withdrawn(Load)
pub Outcome is Json { is_saved = true }

pub fn Outcome.load(self) -> Load {
  match self {
    :pressed(receipt) => receipt.load
    :withdrawn(load) => load
  }
}

// The share is less than a millilitre from the load's exact part of the oil.
pub spec fn Receipt.is_fair(self) -> Bool {
  grams = @batch_weight.units
  -grams < @share.units * grams - @batch_oil.units * @load.weight.units < grams
}

// Returns a receipt for each load. Shares are rounded down to the millilitre, and the millilitres
// that are left go to the loads that lost the most by that, or to the earlier of two.
pub fn share_out(batch: Int, pressed: [Load], oil: Litres) -> List<Receipt> {
  require pressed.size > 0
  claim result.size == pressed.size
  claim every i in 0..pressed.size {
    result[i].load == pressed[i] and result[i].batch == batch and result[i].batch_oil == oil
  }

  // No oil is lost or made up.
  claim result.sum(receipt => receipt.share.units) == oil.units

  spec grams = pressed.sum(load => load.weight.units)
  claim every receipt in result { receipt.batch_weight.units == grams and receipt.is_fair() }

  batch_weight = Thousandths.units(pressed.sum(load => load.weight.units))
  shares = Thousandths(oil).split_by_weights(pressed.map(load => load.weight.units))
    else panic("every load weighs something")
  List.filled_by(pressed.size, i => {
    Receipt { load: pressed[i], batch, batch_weight, batch_oil: oil, share: shares[i] }
  })
}

pub fn Receipt.printed(self) -> Text {
  """
    ticket  {@load.ticket}
    grower  {@load.grower}
    olives  {@load.weight} kg of {@load.kind}
    batch   {@batch}, which made {@batch_oil} L from {@batch_weight} kg
    share   {@share} L
    """
}
