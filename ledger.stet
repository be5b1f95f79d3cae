// Decides what each pull gets, and charges it to the request that is being answered.
//
// The ledger only knows how long each source is, so its rules hold for every type of item.

// What a pull got.
pub type Outcome =
  | item(Size)  // The item at this position.
  | end         // The news that the source has ended.
  | after_end   // Nothing, from a source that had already said so.
  | refused     // Nothing, since the request had gone over the pull limit.

pub data Pull { source: Size, outcome: Outcome }

// How far a source has been read. An endless source has no size, and the end of any other counts as
// one more position.
pub data Meter { size: Size?, read: Size = 0 }

pub type Ledger {
  pub readonly pull_limit: Size,
  pub readonly meters: List<Meter>,
  // The rest is about the current request.
  pub readonly charged: List<Pull> = [],
  pub readonly spent: Size = 0,
  pub readonly refusals: Size = 0,
  // How far each source had been read when the request began.
  pub readonly read_before: ProofOnly<List<Size>>,
}
  // No request gets more than its limit, and no refusal is forgotten.
  claim @spent <= @pull_limit
  claim @refusals == @charged.count(pull => pull.outcome is :refused)

  // A request is only cut off once the pulls that count have used up its limit.
  claim every pull in @charged { pull.source < @meters.size }
  claim @spent == @charged.count(pull => pull.is_limited(@meters[pull.source].size is none))
  claim @refusals == 0 or @spent == @pull_limit

  // A source only moves on by the pulls that are charged to the current request.
  claim @read_before.size == @meters.size
  claim every source, meter in @meters {
    meter.read == @read_before[source] + @charged.count(pull => pull.reads(source))
  }

// Whether a pull moved this source on.
internal spec fn Pull.reads(self, source: Int) -> Bool {
  @source == source and @outcome is :item(_) | :end
}

// Whether a pull counts toward the limit.
internal spec fn Pull.is_limited(self, is_endless: Bool) -> Bool {
  @outcome is :after_end or (is_endless and @outcome is :item(_))
}

pub fn Ledger.new(sizes: [Size?], pull_limit: Size) -> Ledger {
  meters = sizes.map(size => Meter { size })
  Ledger { pull_limit, meters, read_before: proof_only(meters.map(meter => meter.read)) }
}

// A ledger that has read as far as this one, in sources of other sizes.
pub fn Ledger.fork(self, sizes: [Size?]) -> Ledger {
  require sizes.size == @meters.size

  meters =
    List.filled_by(sizes.size, index => Meter { size: sizes[index], read: @meters[index].read })
  Ledger {
    pull_limit: @pull_limit,
    meters,
    read_before: proof_only(meters.map(meter => meter.read)),
  }
}

pub fn Ledger.is_cut_off(self) -> Bool {
  claim result == @charged.any(pull => pull.outcome is :refused)

  @refusals > 0
}

// Records one pull. Only the pulls that could go on forever count toward the limit, which are those
// on an endless source and those after an end.
pub fn Ledger.charge(edit self, source: Size) -> Outcome {
  require source < @meters.size

  spec before = old @meters[source]
  spec is_limited = before.size is not some(size) or before.read > size

  claim @charged == old @charged + [Pull { source, outcome: result }]
  claim (result is :refused) == (old @refusals > 0 or (is_limited and old @spent == @pull_limit))
  claim @spent == old @spent + if is_limited and result is not :refused { 1 } else { 0 }
  claim match result {
    :item(position) => position == before.read and (before.size is not some(n) or position < n)
    :end => before.size == before.read
    :after_end => before.size is some(n) and before.read > n
    :refused => true
  }

  // No item is skipped or served twice, and the other sources stay where they were.
  claim @meters.size == old @meters.size and @pull_limit == old @pull_limit
  claim every index, meter in old @meters {
    @meters[index].size == meter.size
      and @meters[index].read
        == meter.read + if index == source and result is :item(_) | :end { 1 } else { 0 }
  }

  due = @meters[source].next_outcome()
  counts = @meters[source].size is none or due is :after_end
  if @refusals > 0 or (counts and @spent == @pull_limit) {
    @charged.push(Pull { source, outcome: :refused })
    @refusals += 1
    return :refused
  }

  @charged.push(Pull { source, outcome: due })
  if counts { @spent += 1 }
  if due is not :after_end { @meters[source].read += 1 }
  due
}

fn Meter.next_outcome(self) -> Outcome {
  size = @size else return :item(@read)
  if @read < size { :item(@read) } else if @read == size { :end } else { :after_end }
}

// Hands over the current request's pulls, and starts the next request with none.
pub fn Ledger.close_request(edit self) -> List<Pull> {
  claim result == old @charged and @charged.is_empty()
  claim @spent == 0 and @meters == old @meters and @pull_limit == old @pull_limit

  @spent = 0
  @refusals = 0
  @read_before = proof_only(@meters.map(meter => meter.read))
  replace(edit @charged, [])
}
