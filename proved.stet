// Laws about several calls. This file has no "pub module" line, so users can't import it.
import ./core/delta { Instruction }

// An instruction is read as it was written, whatever follows it.
pub fn instruction_reads_back(instruction: Instruction, later: [u8]) -> Bool {
  claim result

  var bytes = List<u8>()
  delta.put(edit bytes, instruction)
  bytes.extend(later)
  delta.parse(bytes) == :whole(instruction)
}
