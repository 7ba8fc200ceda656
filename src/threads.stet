// Runs each worker on a thread of its own. The threads share nothing but their mailboxes.
import cores
import tasks
import ./worker { Finished, Message, Worker }

// This is the most that the runtime can start.
pub type ThreadCount = Int where 1 <= it <= 256

// Each operation's first argument picks a thread's mailbox, which has its own lock.
port Mail {
  post(thread: Int, take message: Message)
  collect(thread: Int) -> List<Message>
  has_mail(thread: Int) -> Bool
  hand_in(thread: Int, take finished: Finished)
  take_finished(thread: Int) -> Finished?
}

locked type Mailbox { bell: tasks.Notify, messages: List<Message> = [], finished: Finished? = none }

Mailbox is Mail {
  fn post(edit self, _thread: Int, take message: Message) {
    claim @messages == old @messages + [message]

    @messages.push(message)
    @bell.wake_all()
  }

  fn collect(edit self, _thread: Int) -> List<Message> {
    claim result == old @messages and @messages.is_empty()

    replace(edit @messages, [])
  }

  fn has_mail(self, _thread: Int) -> Bool { not @messages.is_empty() }

  fn hand_in(edit self, _thread: Int, take finished: Finished) { @finished = finished }

  fn take_finished(edit self, _thread: Int) -> Finished? { @finished.take() }
}

fn work_until_stopped(edit own: Worker, thread: Int, bell: tasks.Notify) {
  claim own.has_stopped

  loop {
    for message in take Mail.collect(thread) { own.receive(message) }
    if own.has_stopped { return }
    for envelope in take own.take_turn(own.turn_length()) {
      Mail.post(envelope.to, envelope.message)
    }

    if own.is_idle() and not bell.wait_until(() => Mail.has_mail(thread)) {
      panic("nothing cancels a run")
    }
  }
}

// Each thread makes its own worker, by calling `hire` with its number.
pub fn run(count: ThreadCount, hire: concurrent fn(Size) -> Worker) -> List<Finished> {
  bells = List.filled_by(count, _ => tasks.Notify.new())
  var mailboxes = bells.map(bell => Mailbox { bell })
  with Mail = edit mailboxes {
    cores.each(count, thread => {
      var own = hire(thread)
      work_until_stopped(edit own, thread, bells[thread])
      Mail.hand_in(thread, own.finish())
    })

    List.filled_by(count, thread => Mail.take_finished(thread) else panic("it has ended"))
  }
}
