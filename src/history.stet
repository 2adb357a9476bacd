// The history of advertised offers, indexed by product.
import ./offers { Offer }

pub type History { by_product: Map<Text, List<Offer>> }

pub data RepeatedOffer { id: Text }

pub fn History.new(offers: [Offer]) -> History fails RepeatedOffer {
  claim never panics
  claim succeeds == offers.all_distinct(offer => offer.id)

  // No offer is lost, or filed under another product.
  claim if succeeds {
    every product: Text {
      identical(result.offers_for(product), offers.filter(offer => offer.product == product))
    }
  }

  var ids = Set<Text>()
  for offer in offers {
    if not ids.add(offer.id) { fail RepeatedOffer { id: offer.id } }
  }

  History { by_product: offers.group_by(offer => offer.product) }
}

pub fn History.offers_for(self, product: Str) -> [Offer] { @by_product.get(product) else [] }
