import test_tabs { wait }
import ./testing/steps { dive_into }
import ./testing/words { counts }

test "the notes rise as the chambers get smaller, by an octave every five" {
  expect note(0) == 220.0 and note(5) == 440.0
  for step in 1..20 { expect note(step) > note(step - 1) }
}

type QuietSpeaker {}

QuietSpeaker is Speaker {
  fn start(self, _tone: Tone) {}
}

test "with the sound off no tone is started, and with it on a press starts one"
    with test_tabs, Speaker = QuietSpeaker {} {
  set_time_limit(120s)
  tab = dive_into(:arches)
  tab.click("Mute")
  heard = Speaker.start.calls.size
  tab.press("space")
  wait(5s)
  expect Speaker.start.calls.size == heard and counts(tab)[0] == "1 par 10"
  tab.click("Unmute")
  tab.press("space")
  expect Speaker.start.calls.size == heard + 1
}
