// What the stones say. Each remark is prompted by something on the tape, and none is made twice.
import ./cast { Player, player }
import ./game { Game }
import ./sheet { Snapshot, StoneId, stone_count }

pub data Remark { tick: Size, speaker: StoneId, words: Text }

type Occasion = throw | knock | glance

// A remark stays up for at least this many ticks.
pub const reading_ticks = 180

// How long the stones wait for a new kind of occasion, before any will do.
const patience_ticks = 110

// A % stands for the other stone's name.
table lines(speaker: Player, occasion: Occasion) -> [Str; 2] {
  :agnes   | :throw  => ["Places, everyone. Look incompetent.", "Just as we rehearsed, my dears."]
  :agnes   | :knock  => ["Thank you, %. Right on cue.", "Oh no. What a dreadful accident."]
  :agnes   | :glance => ["Don't look at me, %. He's watching.", "A little more to the left, %."]
  :brutus  | :throw  => ["BRUTUS IS BEING SUBTLE.", "BRUTUS HAS A DELICATE TOUCH."]
  :brutus  | :knock  => ["HELLO, %.", "BRUTUS CALLS THAT SHADING."]
  :brutus  | :glance => ["BRUTUS IS WINKING, %.", "WHAT SECRET? THERE IS NO SECRET."]
  :fenella | :throw  => ["Straight lines are for pebbles.", "I call this one 'Miss Number Five'."]
  :fenella | :knock  => ["%, you have jogged my masterpiece!", "One suffers for one's... curling."]
  :fenella | :glance => ["Did you see that curve, %? Did you?", "So derivative, %. But do go on."]
  :dougal  | :throw  => ["I'm not up to anything! Nobody asked!", "Oh dear. Oh dear oh dear."]
  :dougal  | :knock  => ["Sorry! Sorry, %! Was that the plan?", "I confess! Oh, it's only you, %."]
  :dougal  | :glance => ["He knows, %. I'm sure he knows.", "Is this how I normally slide?"]
  :pebble  | :throw  => ["Wheeeeeeee!", "Is it my bit? Is it my bit now?"]
  :pebble  | :knock  => ["Again! Again!", "Tag! You're it, %!"]
  :pebble  | :glance => ["%! I haven't told ANYONE!", "I only ate a little of the crayon."]
  :gneiss  | :throw  => ["What is a target, really?", "I was magma once. This is slower."]
  :gneiss  | :knock  => ["We meet again, %, as all rocks must.", "Do not take me for granite."]
  :gneiss  | :glance => ["To miss, %, is also to arrive.", "Three billion years, all for this."]
  :morag   | :throw  => ["Five more minutes.", "Zzz... left a bit... zzz."]
  :morag   | :knock  => ["I'm up! I'm up.", "Is it spring, %?"]
  :morag   | :glance => ["Wake me when it's wet, %.", "I'm only resting my handle."]
  :rocco   | :throw  => ["Nobody sweeps Rocco where he don't wanna go.", "I was never here."]
  :rocco   | :knock  => ["You slipped, %. Everybody saw you slip.", "Nothing personal, %."]
  :rocco   | :glance => ["You got the stuff, %? The waxy stuff?", "Keep sliding, %. We never met."]
}

pub table last_words(speaker: Player) -> Str {
  :agnes   => "And now, my dears, the unveiling."
  :brutus  => "BRUTUS IS A BOAT."
  :fenella => "Curtain, please."
  :dougal  => "I can't swim! I'm a rock! I'm famous for it!"
  :pebble  => "CANNONBAAAALL!"
  :gneiss  => "All things are revealed to the damp."
  :morag   => "Mm. A water bed."
  :rocco   => "Time to sleep with the fishes."
}

// The remarks that are made during the ends.
pub fn remarks(game: Game) -> List<Remark> {
  var made = List<Remark>(), used = Map<(StoneId, Occasion), Int>(), quiet_from = 0
  for tick in game.ends[0].first_tick..game.final_throw_tick - reading_ticks {
    if tick < quiet_from { continue }
    wanted = Occasion.all[made.size % Occasion.all.size]
    quietest_first = occasions(game.sheet_at(tick))
      .sorted_by(chance => made.count(remark => remark.speaker == chance.0))
    for (speaker, occasion, other) in quietest_first {
      if occasion != wanted and tick < quiet_from + patience_ticks { continue }
      choices = lines(player(speaker), occasion)
      times = used.get((speaker, occasion)) else 0
      if times == choices.size { continue }

      // The match's length picks the line to start with, so that matches differ.
      line = choices[(times + game.final_throw_tick + speaker) % choices.size]
      made.push(Remark { tick, speaker, words: line.replace("%", player(other).title) })
      used.increment((speaker, occasion))
      quiet_from = tick + reading_ticks
      break
    }
  }

  made
}

// Who could speak, about what, and to whom.
fn occasions(sheet: Snapshot) -> List<(StoneId, Occasion, StoneId)> {
  var found = List<(StoneId, Occasion, StoneId)>()
  if sheet.orders.throw is some(throw) { found.push((throw.stone, :throw, throw.stone)) }
  for id in 0..stone_count {
    if sheet.knocks[id] is some(other) { found.push((id, :knock, other)) }
    if sheet.neighbor(id) is some(other) and sheet.neighbor(other) == id {
      found.push((id, :glance, other))
    }
  }

  found
}
