// Small views that several screens use.
import avatar { Avatar }
import icons { Icon }
import locale
import time

pub view BackLink(children: view(), ...a) {
  <a class="back" ...><Icon name={icons.arrow_left}/>children()</a>
}

pub view NameTag(name: Str) {
  <span class="name-tag">
    <Avatar name={name} aria-hidden="true"/><span class="name">{name}</span>
  </span>
}

pub view DueDate(due: time.Date?) {
  var today = locale.local_date(Clock.now())

  // A board may be left open overnight.
  task keep_date {
    loop {
      await sleep(10m)
      @today = locale.local_date(Clock.now())
    }
  }

  day = due else return

  if @today is some(today) and day < today {
    <span class="badge danger">"Overdue: {locale.date(day, style: :month_and_day)}"</span>
  } else if @today == day {
    <span class="badge warning">"Due today"</span>
  } else {
    <span class="badge">"Due {locale.date(day, style: :month_and_day)}"</span>
  }
}
