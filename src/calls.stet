// Reads a captured call setup message. Any bytes give a Call, which holds whatever could be read.
import extra/mime
import ./bodies { BodyPart, Condition }
import ./references { Reference }
import ./second_messages
import ./sip

pub data Call {
  is_invite: Bool,
  id: Text?,
  origin: Text?,
  reference: Reference,
  has_several_references: Bool,
  parts: List<BodyPart>,
  condition: Condition,
}

pub fn parse(capture: [u8]) -> Call {
  // A part that was cut short gives a position or says that it was cut. Its message isn't whole.
  claim result.parts.all(part => bodies.gives_no_cut_address(part))
  claim if result.parts.any(part => part.is_cut_short) { result.condition is not :whole }

  file = capture.trim_start()
  before_next = second_messages.cut_off(file)
  message = sip.split(before_next else file)
  headers = mime.Headers.parse(message.header)
  (reference, has_several_references) = references.read(headers)
  (parts, condition) = bodies.read(message)
  Call {
    is_invite: second_messages.is_invite(message.first_line),
    id: sip.field_text(headers, "call-id"),
    origin: sip.field_text(headers, "origin"),
    reference,
    has_several_references,
    parts,
    condition: if before_next is not none { :several_messages } else { condition },
  }
}
