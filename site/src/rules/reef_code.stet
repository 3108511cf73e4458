// The text that stands for a shared reef in an address. People keep addresses, so a test pins it.
import bytes { Bytes }
import codec
import crc
import ./design { Design, pack_square, unpack_square }
import ./draft { Draft, Name, Par }
import ./grid { Side }
import ./shared_reef { SharedReef }
import ./swell { Strength, Swell }

// What a code holds, before any of it is trusted. Each square and each swell takes a byte. A
// code from before par could be chosen has no `par`.
data Parcel { name: Text, goal: Int, squares: List<u8>, swells: List<u8>, par: Int? = none }

Parcel is Bytes

pub fn code_of(shared: SharedReef) -> Text { seal(pack(shared)) }

// It's none if the code is damaged.
pub fn read_code(code: Str) -> SharedReef? { unpack(try unseal(code)) }

pub proof fn a_code_gives_just_what_was_shared(shared: SharedReef) {
  claim read_code(code_of(shared)) == shared

  unsealing_undoes_sealing(pack(shared))
  unpacking_undoes_packing(shared)
}

fn pack(shared: SharedReef) -> Parcel {
  Parcel {
    name: shared.draft.name,
    goal: shared.draft.design.goal,
    squares: shared.draft.design.squares.map(pack_square),
    swells: shared.route.map(pack_swell),
    par: shared.draft.par,
  }
}

fn unpack(parcel: Parcel) -> SharedReef? {
  // A par is never adjusted to fit, and a code with none has the par that it always had.
  claim if result is some(shared) { shared.chart().par() == (parcel.par else parcel.swells.size) }

  squares = parcel.squares.filter_map(unpack_square)
  route = parcel.swells.filter_map(unpack_swell)
  if squares.size != parcel.squares.size or route.size != parcel.swells.size { return none }
  design = try Design.checked(squares, parcel.goal)
  var draft = Draft { name: try Name.of(parcel.name), design }
  if parcel.par is some(par) { draft.par = try Par.of(par) }
  SharedReef.checked(draft, route)
}

proof fn unpacking_undoes_packing(shared: SharedReef) {
  claim unpack(pack(shared)) == shared

  prove pack(shared).squares.filter_map(unpack_square) == shared.draft.design.squares
  prove pack(shared).swells.filter_map(unpack_swell) == shared.route
  prove Design.checked(shared.draft.design.squares, shared.draft.design.goal) == shared.draft.design
  prove Name.of(shared.draft.name) == shared.draft.name
  prove SharedReef.checked(shared.draft, shared.route) == shared
}

// The checksum keeps a slip in copying from giving some other reef. It doesn't stop a forger.
fn seal(parcel: Parcel) -> Text {
  packed = bytes.encode(parcel)
  "{codec.base64_url(packed)}.{crc.crc32(0, packed)}"
}

fn unseal(code: Str) -> Parcel? {
  (body, checksum) = code.cut('.')
  packed = try codec.from_base64_exact(body, codec.base64_url_safe)
  if checksum != "{crc.crc32(0, packed)}" { return none }
  bytes.try_decode<Parcel>(packed)
}

proof fn unsealing_undoes_sealing(parcel: Parcel) {
  claim unseal(seal(parcel)) == parcel

  codec.base64_round_trip(bytes.encode(parcel), codec.base64_url_safe)
}

fn pack_swell(swell: Swell) -> u8 { u8(3 * Int(swell.side) + Int(swell.size)) }

fn unpack_swell(byte: u8) -> Swell? {
  Swell { side: try Side.all.get(byte / 3), size: Strength.all[byte % 3] }
}
