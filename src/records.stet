// The handover state machine: one node's durable record of one container.
//
// Each step edits the record in place and returns its answer and its message. A step that's refused
// fails with a Refusal, so it has no message to send.
import ./messages { Outgoing }
import ./names { NodeName, max_number }
import ./refusals { Refusal }

pub type Sequence = Int where 0 <= it <= max_number

// The last three hold the peer.
pub type State = absent | held | frozen(NodeName) | recalling(NodeName) | pending(NodeName)

pub type Record { pub readonly state: State, pub readonly sequence: Sequence }

// Each case's name is the word that's printed.
pub type Word = offered

pub data Outcome { word: Word, sent: Outgoing? = none }

// The record of a container that the node has never met.
pub fn Record.unmet() -> Record { Record { state: :absent, sequence: 0 } }

pub fn Record.added() -> Record { Record { state: :held, sequence: 0 } }

// R4. Only a held container may be moved or offered.
pub fn Record.check_held(self) {
  claim succeeds == (@state is :held)

  match @state {
    :held => {}
    :absent => fail Refusal.absent
    :frozen(_) => fail Refusal.frozen
    :recalling(_) => fail Refusal.recalling
    :pending(_) => fail Refusal.pending
  }
}

// R5.
pub fn Record.offer(edit self, own_name: NodeName, target: NodeName) -> Outcome {
  // P1.
  claim succeeds
    == (target != own_name and old @state is :held and old @sequence < 999_999_999_999_999)
  claim if succeeds {
    identical(self, Record { ..old self, state: :frozen(target), sequence: old @sequence + 1 })
      and result.sent == Outgoing { to: target, kind: :offer, sequence: @sequence }
  }

  claim if fails { identical(self, old self) }

  if target == own_name { fail Refusal.same_node }
  @check_held()
  if @sequence == max_number { fail Refusal.exhausted }

  @sequence += 1
  @state = :frozen(target)
  Outcome { word: :offered, sent: Outgoing { to: target, kind: :offer, sequence: @sequence } }
}
