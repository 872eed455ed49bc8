// What the views show of him. He changes in every frame, but a view is drawn again only when the
// value that it reads here does.
import ./keeper
import ./rules/tally { Tally }
import ./speech { speech }

pub live tally = Tally(keeper.world.monster.coat)
pub live spring_percent = keeper.world.thaw.percent()
pub live boxed = keeper.world.bows.boxed()
pub live wish = keeper.world.wishes.standing
pub live wish_percent = keeper.world.wishes.percent()
pub live gift = if keeper.world.remark() is some(:thanks(ribbon)) { ribbon } else { none }
pub live can_take_back = keeper.world.can_take_back()
pub live words = speech(keeper.world, @tally)
