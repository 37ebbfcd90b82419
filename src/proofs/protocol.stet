// The words of each line, which the writers are proved to write and the readers to read.
part of protocol

spec fn spelled_position(position: Axes) -> [u8] {
  signed_decimal(position.wrap) + [','] + signed_decimal(position.swing)
}

spec fn corners(path: Path) -> [Axes] { [path.start()] + path.moves().map(leg => leg.to) }

spec fn spelled_track(course: Course) -> [[u8]] {
  track = course.track else return []
  ["TRACK", signed_decimal(track.starts.ms()), signed_decimal(track.last_wrap)]
}

spec fn spelled_course(course: Course) -> [[u8]] {
  corners(course.approach).map(position => spelled_position(position)) + spelled_track(course)
}

spec fn spelled_request(request: Request) -> [[u8]] {
  match request.command {
    :status => [signed_decimal(request.number), "STATUS"]
    :stop => [signed_decimal(request.number), "STOP"]
    :slew(course) => [signed_decimal(request.number), "SLEW"] + spelled_course(course)
  }
}

spec fn spelled_reply(reply: Reply) -> [[u8]] {
  [
    signed_decimal(reply.number),
    signed_decimal(reply.telemetry.time.ms()),
    spelled_position(reply.telemetry.position),
    reply.telemetry.motion.word,
  ]
}

spec fn is_word(word: [u8]) -> Bool {
  word.size > 0 and every byte in word { byte > ' ' }
}

proof fn number_is_word(number: Int) {
  claim is_word(signed_decimal(number)) and not signed_decimal(number).has(',')
  claim parsed_int(signed_decimal(number)) == some(number)

  int_reads_back(number, 0)
}

proof fn position_is_word(position: Axes) {
  about spelled_position(position)
  claim is_word(spelled_position(position)) and spelled_position(position) != "TRACK"
  claim spelled_position(position).cut(',').0 == signed_decimal(position.wrap)
  claim spelled_position(position).cut(',').1 == some(signed_decimal(position.swing))

  number_is_word(position.wrap)
  number_is_word(position.swing)
  cut_join(signed_decimal(position.wrap), ',', signed_decimal(position.swing))
}

proof fn request_has_words(request: Request) {
  claim every word in spelled_request(request) { is_word(word) }

  number_is_word(request.number)
  if request.command is :slew(course) and course.track is some(track) {
    number_is_word(track.starts.ms())
    number_is_word(track.last_wrap)
  }
}

proof fn reply_has_words(reply: Reply) {
  claim every word in spelled_reply(reply) { is_word(word) }

  number_is_word(reply.number)
  number_is_word(reply.telemetry.time.ms())
}

proof fn first_word_splits(word: [u8], rest: [u8]) {
  require is_word(word), rest.size == 0 or rest[0] == ' '
  claim (word + rest).word_list() == [word] + rest.word_list()

  prove (word + rest).word_start(0) == 0
  prove (word + rest).word_end(1) == word.size
  prove (word + rest)[word.size..] == rest and (word + rest)[..word.size] == word
}

proof fn space_is_skipped(word: [u8], rest: [u8]) {
  require is_word(word), rest.size == 0 or rest[0] == ' '
  claim (" " + word + rest).word_list() == [word] + rest.word_list()

  line = " " + word + rest
  prove line[1] == word[0]
  prove line.word_start(0) == 1
  prove line.word_end(2) == word.size + 1
  prove line[word.size + 1..] == rest and line[1..word.size + 1] == word
}

proof fn joined_words_lead(words: [[u8]], rest: [u8]) {
  require words.size > 0, every word in words { is_word(word) }
  require rest.size == 0 or rest[0] == ' '
  decreases words.size
  claim (words.join(" ") + rest).word_list() == words + rest.word_list()

  final = words[words.size - 1]
  if words.size == 1 {
    first_word_splits(final, rest)
  } else {
    space_is_skipped(final, rest)
    joined_words_lead(words[..words.size - 1], " " + final + rest)
    prove words.join(" ") + rest == words[..words.size - 1].join(" ") + (" " + final + rest)
  }
}

proof fn joined_words_split(words: [[u8]]) {
  require words.size > 0, every word in words { is_word(word) }
  claim words.join(" ").word_list() == words

  joined_words_lead(words, [])
}
