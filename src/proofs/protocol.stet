// The words of each line, which the writers are proved to write and the readers to read.
part of protocol

spec fn spelled_position(position: Axes) -> [u8] {
  signed_decimal(position.wrap) + [','] + signed_decimal(position.swing)
}

spec fn corners(path: Path) -> [Axes] { [path.start()] + path.moves().map(leg => leg.to) }

spec fn spelled_track(course: Course) -> [[u8]] {
  track = course.track else return []
  ["TRACK", signed_decimal(track.starts.ms()), signed_decimal(track.last_wrap)]
}

spec fn spelled_course(course: Course) -> [[u8]] {
  corners(course.approach).map(position => spelled_position(position)) + spelled_track(course)
}

spec fn spelled_request(request: Request) -> [[u8]] {
  match request.command {
    :status => [signed_decimal(request.number), "STATUS"]
    :stop => [signed_decimal(request.number), "STOP"]
    :slew(course) => [signed_decimal(request.number), "SLEW"] + spelled_course(course)
  }
}

spec fn spelled_reply(reply: Reply) -> [[u8]] {
  [
    signed_decimal(reply.number),
    signed_decimal(reply.telemetry.time.ms()),
    spelled_position(reply.telemetry.position),
    reply.telemetry.motion.word,
  ]
}

spec fn is_word(word: [u8]) -> Bool {
  word.size > 0 and every byte in word { byte > ' ' }
}

proof fn number_is_word(number: Int) {
  claim is_word(signed_decimal(number)) and not signed_decimal(number).has(',')
  claim parsed_int(signed_decimal(number)) == some(number)
}

proof fn position_is_word(position: Axes) {
  about spelled_position(position)
  claim is_word(spelled_position(position)) and spelled_position(position) != "TRACK"
  claim spelled_position(position).cut(',').0 == signed_decimal(position.wrap)
  claim spelled_position(position).cut(',').1 == some(signed_decimal(position.swing))
}

proof fn request_has_words(request: Request) {
  claim every word in spelled_request(request) { is_word(word) }

  number_is_word(request.number)
}
