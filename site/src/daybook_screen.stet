// One day's page of the book, across all the ovens.
import icons { Icon }
import locale
import router
import time
import ../../src/daybook { Event }
import ./layout { Shell }
import ./ledger { EntryRow, Ledger, LedgerRow }
import ./note_words { NoteOfTheDay }

view DaybookScreen(day: time.Date? = none) at "/daybook" in Shell {
  live page = await Server.daybook.page(day)

  <title>"The daybook"</title>
  <header>
    <h1>{locale.date(@page.day, :full)}</h1>
    <PageTurner day={@page.day} today={@page.today}/>
  </header>
  if @page.events.is_empty() {
    <p class="card empty">"Nothing has been written on this day."</p>
  } else {
    <Ledger aria-label="The day's entries">
      for event in @page.events {
        <EventRow event={event} day={@page.day} now={@page.now}/>
      }
    </Ledger>
  }
}

view PageTurner(day: time.Date, today: time.Date) {
  <div class="row">
    if day.plus_days(-1) is some(earlier) {
      <a class="button icon" href="/daybook?day={earlier}" aria-label="The day before">
        <Icon name={icons.chevron_left}/>
      </a>
    }
    <input
      type="date"
      aria-label="Turn to a day"
      value={day}
      on.change={router.replace("/daybook?day={value}")}
    />
    if day < today and day.plus_days(1) is some(later) {
      <a class="button icon" href="/daybook?day={later}" aria-label="The day after">
        <Icon name={icons.chevron_right}/>
      </a>
    }
    if day != today { <a class="button" href="/daybook">"Today"</a> }
  </div>
}

view EventRow(event: Event, day: time.Date, now: Moment) {
  match event.what {
    :logged(line) => <EntryRow line={line} page_day={day} now={now}>
      <OvenLink event={event}/>
    </EntryRow>
    :noted(title, blower, signed) => <LedgerRow at={event.at} page_day={day}>
      <NoteOfTheDay title={title} blower={blower} signed={signed} now={now}/>
      <OvenLink event={event}/>
    </LedgerRow>
    :started(by) => <RunRow event={event} day={day}>"{by.name} started the cooling."</RunRow>
    :opened(by) => <RunRow event={event} day={day}>"{by.name} opened the oven."</RunRow>
  }
}

view RunRow(event: Event, day: time.Date, children: view()) {
  <LedgerRow at={event.at} page_day={day}><b>children()</b><OvenLink event={event}/></LedgerRow>
}

view OvenLink(event: Event) {
  <a class="oven-link end" href="/loads/{event.load_id}">{event.oven}</a>
}
