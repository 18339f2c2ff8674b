// Why a printed report can be cut into its lines again.
part of reports

proof fn one_more_line(text: [u8], line: [u8]) {
  require text == "" or text.ends_with("\n"), not line.has('\n')

  spec before = text.parts('\n')
  claim (text + line + "\n").parts('\n') == before[..before.size - 1] + [line, []]
}
