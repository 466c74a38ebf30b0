// How a caller gets lost pieces back. The server never resends by itself, and the caller never
// resends a message of several pieces on a guess, since on a slow link they may be on their way.
//
// 1. The caller probes when a wait runs out, or as soon as the answer shows a gap.
// 2. The response repeats the probe's round. It's `received` while the request is incomplete, and
//    `sent` once there's an answer of several pieces.
// 3. If that's the present round, the probe has followed the latest pieces through the network, so
//    those that are still missing were lost. The caller resends the request's, or fetches the
//    answer's.
// 4. That begins a new round. So the responses to earlier probes, which knew nothing of the pieces
//    that are now on their way, don't have them sent yet again.

part of exchange

type Recovery { round: Round = first_round, has_lost_answer_pieces: Bool = false }

fn Recovery.begin_round(edit self) { @round = @round +% 1 }

// ## Probing

// A wait has run out.
fn Exchange.retry(edit self, send: fn([u8])) {
  // A request of one piece is its own probe, which saves a round trip if it was lost.
  if @is_sending() and @request_shape().count() == 1 { @send_missing(send) } else { @probe(send) }

  // Getting a piece back takes four packets in a row, so a wire that loses them gets two chances.
  if @recovery.has_lost_answer_pieces { @probe(send) }
}

// A piece of the answer has come, and its batch is still incomplete. If the missing pieces were all
// sent before it, they were lost or overtaken, and a probe finds out which without a wait.
fn Exchange.probe_for_gaps(edit self, piece: Piece, send: fn([u8])) {
  if not @answer_progress.lacks_any_after(piece.shape, piece.index) { @probe(send) }
}

fn Exchange.probe(edit self, send: fn([u8])) {
  round = @recovery.round
  encode(@header, if @is_canceled { :cancel(round) } else { :probe(round) }, edit @outgoing)
  send(@outgoing)
}

// ## Acting on a response

// The server has said how much of the request it has. A report with news is acted on whatever its
// round, since that's also how the server asks for the next batch.
fn Exchange.take_report(
  edit self,
  report: Progress,
  round: Round,
  now: MonotonicTime,
  send: fn([u8]),
) {
  if not @is_sending() { return }
  is_news = @request_progress.merge(report)
  if is_news { @timer = Timer(@settings, now) }
  if is_news or round == @recovery.round {
    @recovery.begin_round()
    @send_missing(send)
  }
}

// The server has said that it sent every piece of the answer that it was asked for.
fn Exchange.fetch_lost(edit self, round: Round, now: MonotonicTime, send: fn([u8])) {
  if round != @recovery.round { return }

  // There's an answer, so the whole request arrived, and retries have to be probes from now on. A
  // request has no round, so if this fetch is lost, a response to one couldn't lead to another.
  if @phase is :sending { @phase = :waiting }
  @recovery.has_lost_answer_pieces = true

  // The link works, and none of the answer is left on it, so there's no need to back off. But this
  // isn't progress, or a link that lost every piece would keep the call going for ever.
  @timer.hurry(@settings, now)
  @fetch(send)
}

// Asks for the pieces that the answer's present batch lacks, which is all of a new one.
fn Exchange.fetch(edit self, send: fn([u8])) {
  @recovery.begin_round()
  encode(@header, :fetch(@answer_progress), edit @outgoing)
  send(@outgoing)
}
