// Decides whether a study lets a worker's evaluator in, so that scores which may not compare are
// never ranked together.
import error
import ./digests { Digester }
import ./studies { Study, admits }
import ./trials { Digests }

// What an evaluator is at one moment. It's vouched for if the operator has said that this very
// version scores as the study's other evaluators do.
pub data Identity { command: List<Text>, digests: Digests, is_vouched: Bool }

// Keeps track of one worker's evaluator, whose files may be edited at any time.
pub type Inspector {
  pub readonly command: List<Text>,
  pub readonly vouched: Digests?,
  digester: Digester,
}

// `is_equivalent` vouches for the files as they are now.
pub fn Inspector.new(command: [Text], is_equivalent: Bool) -> Inspector {
  var digester = Digester.new(command)
  vouched: Digests? = if is_equivalent { digester.current() } else { none }
  Inspector { command, vouched, digester }
}

pub fn Inspector.identify(edit self) -> Identity {
  claim @command == old @command and @vouched == old @vouched
  claim if succeeds {
    result.command == @command and result.is_vouched == (@vouched == result.digests)
  }

  digests = @digester.current()
  Identity { command: @command, is_vouched: @vouched == digests, digests }
}

pub fn check(study: Study, own: Identity) {
  claim succeeds == (own.is_vouched or admits(study, own.command, own.digests))

  if own.is_vouched { return }
  other = study.other_evaluator(own.command, own.digests) else return
  difference: LogLine = if other.evaluator == own.command and other.digests is some(theirs) {
    var files = List<Text>()
    for at, digest in own.digests {
      if theirs.get(at) != some(digest) { files.push(own.command[at]) }
    }

    "has other contents in {files.join(" and ")}"
  } else {
    "is {other.evaluator.join(" ")}"
  }

  fail error.other(
    "this study's evaluator {difference}. If yours scores the same, pass --equivalent"
  )
}
