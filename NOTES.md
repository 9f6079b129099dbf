# Notes

## Open questions
- **Which end of the tie order loses?** SPEC.md doesn't say. Here the tied candidate who is named first is dropped, and the report says so.
- **What if there's a tie for last place, and no tie order was supplied?** The program doesn't make one up. It prints the rounds up to the tie, names no winner, and asks for one.
- **When does the count end?** Here it ends as soon as a candidate has more than half of the ballots that aren't exhausted. Some rules go on until two are left, which gives the same winner after more rounds.
- **What of a ballot that's marked oddly?** A skipped rank is passed over, and a candidate who is ranked twice keeps the higher rank. Two candidates can't share a rank, so whoever supplies the ballots has to apply the local rule on overvotes first.

## Rules that must always hold
1. No ballot is lost or counted twice: in every round, the candidates' votes plus the exhausted ballots equal the ballots cast.
2. A ballot always counts for its highest remaining choice.
3. Only a candidate in last place is dropped. A tie for last place follows the supplied tie order, and is disclosed.
4. A withdrawn or dropped candidate gets no votes, and can't win.
5. Nobody wins without more than half of the ballots that aren't exhausted.
6. A head-to-head total is the number of ballots that rank one candidate above the other.
7. Packing changes no ballot, and a file that can't be read exactly is refused, never counted in part.
