// The kinds of evidence that a piece of shaft can hold.

pub table Evidence | label: Str        | hint: Str {
  fracture         | "fracture face"   | "Beach marks, striations and the crack's origin"
  deposits         | "deposits"        | "Corrosion products, oil and debris"
  surface          | "surface marks"   | "Wear, fretting, tool marks and small cracks"
  shape            | "shape"           | "Straightness, runout and fits"
  stress           | "residual stress" | "Stress that's locked into the metal"
  structure        | "microstructure"  | "Grains, inclusions and case depth"
  strength         | "strength"        | "Metal that hasn't been strained or heated"
  chemistry        | "chemistry"       | "Metal that's left to analyze"
}

// The kinds that are in either list, each once and in the table's order.
pub fn union(first: [Evidence], second: [Evidence]) -> List<Evidence> {
  claim every kind: Evidence { result.has(kind) == (first.has(kind) or second.has(kind)) }

  Evidence.all.filter(kind => first.has(kind) or second.has(kind))
}

pub fn common(first: [Evidence], second: [Evidence]) -> List<Evidence> {
  Evidence.all.filter(kind => first.has(kind) and second.has(kind))
}

// The kinds that are only in the first list.
pub fn difference(first: [Evidence], second: [Evidence]) -> List<Evidence> {
  claim every kind: Evidence {
    result.has(kind) == (first.has(kind) and not second.has(kind))
  }

  Evidence.all.filter(kind => first.has(kind) and not second.has(kind))
}

pub fn overlap(first: [Evidence], second: [Evidence]) -> Bool {
  claim result == (any kind in first { second.has(kind) })

  first.any(kind => second.has(kind))
}

// Puts a list that someone has sent in order, without repeats.
pub fn tidy(kinds: [Evidence]) -> List<Evidence> { union(kinds, []) }

expect union([:shape, :fracture, :shape], [:deposits]) == [:fracture, :deposits, :shape]
expect common([:shape, :fracture], [:shape, :stress]) == [:shape]
