// What a transaction leaves for later, and what it may evaluate. Only claims use this.
part of engine

// The cells of the records whose values a transaction's deferred part needs.
spec fn Engine.inputs_of(self, transaction: Transaction) -> [Id] {
  claim result.size <= 3

  match transaction {
    :update(meter, _) | :correct(meter, _) => @usage_and_total_of(meter)
    :move(meter, place) => @usage_and_total_of(meter) + @total_of(place)
    :install(_, _, _) | :reset(_) => []
  }
}

spec fn Engine.usage_and_total_of(self, name: Text) -> [Id] {
  if @meters.get(name) is some(meter) { [meter.usage] + @total_of(meter.neighborhood) } else { [] }
}

spec fn Engine.total_of(self, name: Text) -> [Id] {
  if @neighborhoods.get(name) is some(place) { [place.total] } else { [] }
}

// Whether committing the transaction on `before` evaluated nothing but what the limit forced.
spec fn Engine.was_lazy(self, before: Engine, transaction: Transaction) -> Bool {
  @graph.is_lazy_since(before.graph, before.inputs_of(transaction))
}
