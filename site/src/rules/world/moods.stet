// What he shows of it all: his mood, his remarks and his sounds.
part of world

// Something that has happened and can be heard.
pub type Cue = ruffle | comb | leap | landing | crack | splat | wind_up | shake | spring | cheer

pub fn World.mood(self) -> Mood {
  if @monster.shake.stage is :winding_up(_) { return :straining }
  if @monster.shake.stage is :shaking(_, _) { return :tickled }
  if @remark() is some(:thanks(_)) { return :excited }
  if @feelings.relief_at(@ticks) is some(relief) { return relief }
  if @monster.bounce.is_moving() { return :excited }
  if @feelings.reaction_at(@ticks) is some(reaction) { return reaction }
  if @monster.coat.snow() > too_heavy * 4 / 5 { return :burdened }
  if @thaw.season() == :spring { :happy } else { :patient }
}

pub fn World.remark(self) -> Remark? { @feelings.remark_at(@ticks) }

// Returns what has happened since the last call, with no cue twice.
pub fn World.take_cues(edit self) -> Set<Cue> { replace(edit @cues, Set()) }
