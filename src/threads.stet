// Runs each worker on a thread of its own. The threads share nothing but their mailboxes.
import cores
import tasks
import ./worker { Envelope, Finished, Message, Worker }

// This is the most that the runtime can start.
pub type ThreadCount = Int where 1 <= it <= 256

// Each operation's first argument picks a thread's mailbox, which has its own lock.
port Mail {
  post(thread: Int, take message: Message)
  collect(thread: Int) -> List<Message>
  has_mail(thread: Int) -> Bool
  hand_in(thread: Int, take finished: Finished)
  take_finished(thread: Int) -> Finished?
}

locked type Mailbox { bell: tasks.Notify, messages: List<Message> = [], finished: Finished? = none }

Mailbox is Mail {
  fn post(edit self, _thread: Int, take message: Message) {
    claim @messages == old @messages + [message]

    @messages.push(message)
    @bell.wake_all()
  }

  fn collect(edit self, _thread: Int) -> List<Message> {
    claim result == old @messages and @messages.is_empty()

    replace(edit @messages, [])
  }

  fn has_mail(self, _thread: Int) -> Bool { not @messages.is_empty() }

  fn hand_in(edit self, _thread: Int, take finished: Finished) { @finished = finished }

  fn take_finished(edit self, _thread: Int) -> Finished? { @finished.take() }
}

fn receive_all(edit own: Worker, take messages: List<Message>) {
  claim before Worker.receive(_, message) { messages.get(Worker.receive.calls.size) == message }
  claim Worker.receive.calls.size == messages.size

  for message in take messages { own.receive(message) }
}

fn post_all(take mail: List<Envelope>) {
  claim Mail.post.calls.map(call => (call.args.thread, call.args.message))
    == mail.map(envelope => (Int(envelope.to), envelope.message))

  for envelope in take mail { Mail.post(envelope.to, envelope.message) }
}

fn work_until_stopped(edit own: Worker, thread: Int, bell: tasks.Notify) {
  claim own.has_stopped

  // All that's collected from the thread's own mailbox reaches its worker, once.
  claim before Mail.collect(mailbox) { mailbox == thread }
  claim before receive_all(_, messages) {
    last Mail.collect returned collected
      and messages == collected
      and Mail.collect.calls.size == receive_all.calls.size + 1
  }

  claim receive_all.calls.size == Mail.collect.calls.size
  claim never uses Worker.receive except [receive_all]

  // All that the worker writes is posted, once.
  claim before post_all(mail) {
    last Worker.take_turn returned written
      and mail == written
      and Worker.take_turn.calls.size == post_all.calls.size + 1
  }

  claim post_all.calls.size == Worker.take_turn.calls.size
  claim never uses Mail.post except [post_all]

  loop {
    receive_all(edit own, Mail.collect(thread))
    if own.has_stopped { return }
    post_all(own.take_turn(own.turn_length()))
    if own.is_idle() and not bell.wait_until(() => Mail.has_mail(thread)) {
      panic("nothing cancels a run")
    }
  }
}

// Each thread makes its own worker, by calling `hire` with its number.
pub fn run(count: ThreadCount, hire: concurrent fn(Size) -> Worker) -> List<Finished> {
  bells = List.filled_by(count, _ => tasks.Notify.new())
  var mailboxes = bells.map(bell => Mailbox { bell })
  with Mail = edit mailboxes {
    cores.each(count, thread => {
      var own = hire(thread)
      work_until_stopped(edit own, thread, bells[thread])
      Mail.hand_in(thread, own.finish())
    })

    List.filled_by(count, thread => Mail.take_finished(thread) else panic("it has ended"))
  }
}
