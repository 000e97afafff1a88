// A caller that wakes a pool on time and logs its jobs, for tests that follow it over a long time.
import pool { Action, Loan, Pool, Request, Settings, Ticket }
import sorted { SortedMap }
import ./helpers { at }

type Report = opened(Ticket) | open_failed(Ticket) | give_back(Loan<Text>) | retired(Ticket)

// Members are named A, B, C and so on, in the order that they're reported as opened. An open
// that fails takes no name.
pub type Site {
  pub names: Pool<Text>,
  pub open_time: Duration = 0s,
  pub close_time: Duration = 0s,
  pub opens_fail: Bool = false,
  pub readonly checks: List<Text> = [],  // The members that have passed a check, once for each.
  now: Duration = 0s,
  named: Int = 0,  // How many members have been given a name.
  log: List<Text> = [],
  loans: Map<Text, Loan<Text>> = Map(),
  reports: SortedMap<(Duration, Int), Report> = SortedMap.new(),  // The keys are (time, member id).
}

pub fn Site.new(settings: Settings) -> Site { Site { names: Pool.new(1, settings) } }

// Does all that falls due up to this time, and returns what was opened, lent or retired since the
// last call.
pub fn Site.run_until(edit self, end: Duration) -> Text {
  @advance(end)
  replace(edit @log, []).join(", ")
}

pub fn Site.request(edit self, time: Duration, timeout: Duration = 1m) {
  @advance(time)
  _ = @names.request(timeout, at(time))
  @advance(time)
}

pub fn Site.give_back(edit self, name: Str, time: Duration) {
  @advance(time)
  @names.give_back(@loans.swap_remove(name) else panic("it isn't on loan"), at(time))
  @advance(time)
}

pub fn Site.discard(edit self, name: Str, time: Duration) {
  @advance(time)
  @names.discard(@loans.swap_remove(name) else panic("it isn't on loan"))
  @advance(time)
}

pub fn Site.set_capacity(edit self, capacity: Int, time: Duration) {
  @advance(time)
  @names.set_capacity(capacity)
  @advance(time)
}

pub fn Site.step_down(edit self, capacity: Int, time: Duration) {
  @advance(time)
  @names.step_down(capacity)
  @advance(time)
}

fn Site.advance(edit self, end: Duration) {
  loop {
    wake = @names.wake_time().map(time => max(time - at(0s), @now)) else forever
    report_time = @reports.first()?.key.0 else forever
    if min(wake, report_time) > end { break }
    @now = min(wake, report_time)
    if wake <= report_time {
      @start(@names.next(at(@now)) else panic("the pool was woken for nothing"))
    } else if @reports.pop_first() is some(entry) {
      match entry.value {
        :opened(ticket) => @names.opened(ticket, @next_name(), at(@now))
        :open_failed(ticket) => @names.open_failed(ticket, at(@now))
        :give_back(loan) => @names.give_back(loan, at(@now))
        :retired(ticket) => @names.retired(ticket)
      }
    }
  }

  @now = end
}

fn Site.start(edit self, action: Action<Text>) {
  match action {
    :open(ticket) => {
      @log.push("{@now} open")
      @schedule(
        ticket,
        @open_time,
        if @opens_fail { :open_failed(ticket) } else { :opened(ticket) },
      )
    }
    :check(loan) => {
      @checks.push(loan.member)
      @schedule(loan.ticket, 0s, :give_back(loan))
    }
    :lend(_, loan) => {
      @log.push("{@now} lend {loan.member}")
      @loans[loan.member] = loan
    }
    :retire(ticket, name) => {
      @log.push("{@now} retire {name}")
      @schedule(ticket, @close_time, :retired(ticket))
    }
    :time_out(_) => @log.push("{@now} time out")
  }
}

fn Site.schedule(edit self, ticket: Ticket, delay: Duration, report: Report) {
  _ = @reports.put((@now + delay, ticket.member_id), report)
}

fn Site.next_name(edit self) -> Text {
  name = "{Char(u8('A' + @named))}"
  @named += 1
  name
}
