// Looks materials, chemistries and kinds up in a table's `counts_as`. Claims spell this lookup out
// for themselves, so that a mistake here can't change them too.

pub fn name_for(kind: Str, counts_as: Map<Text, Text>) -> Str { counts_as.get(kind) else kind }

// Whether any kind goes by this name in the market.
pub fn has_name(name: Text, counts_as: Map<Text, Text>) -> Bool {
  claim result == is_market_name(name, counts_as)

  not counts_as.has(name) or counts_as.any((_, local_name) => local_name == name)
}

// Whether some kind, as a product could give it, has this name in the market.
pub spec fn is_market_name(name: Text, counts_as: Map<Text, Text>) -> Bool {
  any kind: Text { (counts_as.get(kind) else kind) == name }
}
