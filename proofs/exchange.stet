// The exchange's part in the ledger: what it holds, and how that changes as workers come and go.
part of exchange

internal spec fn Exchange.is_sound(self, stripes: Stripes) -> Bool {
  (every place in @resting {
    if place is some(resting) { ledger.is_sound(resting, stripes) }
  }) and @mail.is_sorted(stripes)
}

internal spec fn Exchange.balance(self, target: Reference, words: [u32]) -> Int {
  @resting.sum(place => if place is some(resting) { balance(target, resting, words) } else { 0 })
    + @mail.copies_of(target)
    + in_spans(target, @long_arrays, words)
}

internal spec fn Exchange.has_only_scanned(self, live: [Reference]) -> Bool {
  every place in @resting {
    if place is some(resting) { ledger.has_only_scanned(live, resting) }
  }
}

internal spec fn Exchange.worker_count(self) -> Int { @resting.size }

internal spec fn Exchange.number_out(self) -> Int { @resting.count(place => place is none) }

// Whether `rest` and these workers hold, between them, just what `whole` does.
internal spec fn is_split(whole: Exchange, rest: Exchange, members: [Worker]) -> Bool {
  rest.worker_count() == whole.worker_count()
    and rest.number_out() == whole.number_out() + members.size
    and (every stripes: Stripes {
      whole.is_sound(stripes)
        == (rest.is_sound(stripes) and every member in members { ledger.is_sound(member, stripes) })
    })
    and (every live: List<Reference> {
      whole.has_only_scanned(live)
        == (rest.has_only_scanned(live)
          and every member in members { ledger.has_only_scanned(live, member) })
    })
    and every words: List<u32> {
      every target: Reference {
        whole.balance(target, words)
          == rest.balance(target, words) + total_balance(target, members, words)
      }
    }
}

internal spec fn Exchange.holds_only_roots(self, roots: [Address], stripes: Stripes) -> Bool {
  @worker_count() == stripes.workers
    and @number_out() == 0
    and @is_sound(stripes)
    and @has_only_scanned([])
    and every words: List<u32> {
      every target: Reference {
        target == null or @balance(target, words) == roots.count_of(target)
      }
    }
}

// Whether it holds these workers, in order, and they and it have nothing left to do.
internal spec fn Exchange.consists_of(self, workers: [Worker]) -> Bool {
  workers.size == @resting.size
    and @long_arrays.size == 0
    and (every mailbox in @mail.boxes { mailbox.size == 0 })
    and (every batch in @mail.pins { batch.size == 0 })
    and every number, member in workers {
      identical(@resting[number], some(member))
        and member.number == number
        and member.unscanned.size == 0
        and holds_no_mail(member)
    }
}

internal proof fn owes_nothing(
  shared: Exchange,
  live: [Reference],
  target: Reference,
  words: [u32],
) {
  require ledger.is_closed(live, words),
    shared.has_only_scanned(live),
    target != null,
    not live.has(target)
  claim shared.balance(target, words) >= 0

  prove every place in shared.resting {
    if place is some(resting) { balance(target, resting, words) >= 0 }
  }
}

internal proof fn passes_to_workers(
  end: Exchange,
  workers: [Worker],
  live: [Reference],
  stripes: Stripes,
) {
  require end.consists_of(workers), end.is_sound(stripes), end.has_only_scanned(live)
  claim every member in workers {
    ledger.is_sound(member, stripes) and ledger.has_only_scanned(live, member)
  }
}

internal proof fn holds_only_logs(
  end: Exchange,
  workers: [Worker],
  target: Reference,
  words: [u32],
) {
  require end.consists_of(workers)
  claim end.balance(target, words)
    == workers.sum(member => member.received.count_of(target))
      - workers.sum(member => ledger.in_fields(target, member.scanned, words))

  prove every member in workers {
    balance(target, member, words)
      == member.received.count_of(target) - ledger.in_fields(target, member.scanned, words)
  }
}

proof fn has_a_large_one(counts: [Int], least: Int) {
  claim counts.any(count => count >= least) or counts.sum() <= counts.size * least
}
