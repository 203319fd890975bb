// The workers' sessions that have ended, until the State is known to have caught up. They're kept
// outside the store, where no trouble with the disk can refuse them or roll them back.
import ./fields { Processor }
import ./switchboard { Session }

pub shared port Departures = Register { add, all, forget }
default Departures = Register {}

pub type Register { ended: Map<Session, Processor> = Map() }

pub fn Register.add(edit self, processor: Processor, session: Session) {
  @ended[session] = processor
}

pub fn Register.all(self) -> Map<Session, Processor> { @ended }

pub fn Register.forget(edit self, session: Session) { @ended.swap_remove(session) }
