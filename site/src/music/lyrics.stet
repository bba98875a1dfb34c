// The words. Every line has nine syllables, and is stressed on the first and on every other one.

pub data Couplet { first: Text, second: Text }
pub data Refrain { title: Text, bridge: Text, hook: Text }

pub const verses: List<Couplet> = [
  Couplet {
    first: "Ev-:eh ery:ee night:eye I:eye walk:aw the:uh long:aw way:ay home:oh",
    second: "Count-:ow ing:ih all:aw the:uh win-:ih dows:oh on:ah my:eye own:oh",
  },
  Couplet {
    first: "Sum-:uh mer:er left:eh its:ih jack-:aa et:eh on:ah my:eye chair:eh",
    second: "I:eye keep:ee turn-:er ing:ih round:ow and:aa you're:aw not:ah there:eh",
  },
  Couplet {
    first: "All:aw the:uh stars:ah are:ah clo-:oh sing:ih up:uh the:uh town:ow",
    second: "One:uh by:eye one:uh they:ay let:eh the:uh shut-:uh ters:er down:ow",
  },
  Couplet {
    first: "I:eye have:aa saved:ay a:uh nick-:ih el:uh for:aw the:uh phone:oh",
    second: "Ne-:eh ver:er learned:er to:oo dance:aa this:ih dance:aa a-:uh lone:oh",
  },
  Couplet {
    first: "Rain:ay is:ih wri-:eye ting:ih let-:eh ters:er on:ah the:uh street:ee",
    second: "Spel-:eh ling:ih out:ow the:uh place:ay we:ee used:oo to:oo meet:ee",
  },
  Couplet {
    first: "Ma-:ah ma:uh said:eh that:aa love:uh would:oo come:uh and:aa go:oh",
    second: "Ma-:ah ma:uh knows:oh a:uh lot:ah but:uh she:ee don't:oh know:oh",
  },
]

pub const refrains: List<Refrain> = [
  Refrain {
    title: "Leave the Porch Light On",
    bridge: "If:ih you:oo e-:eh ver:er won-:uh der:er where:eh I'll:eye be:ee",
    hook: "Dar-:ah ling:ih leave:ee the:uh porch:aw light:eye on:ah for:aw me:ee",
  },
  Refrain {
    title: "Take the Last One Slow",
    bridge: "Though:oh the:uh band:aa is:ih pack-:aa ing:ih up:uh to:oo go:oh",
    hook: "Hold:oh me:ee close:oh and:aa take:ay the:uh last:aa one:uh slow:oh",
  },
  Refrain {
    title: "This Heart of Mine",
    bridge: "Twen-:eh ty:ee years:ee could:oo ne-:eh ver:er change:ay my:eye mind:eye",
    hook: "Don't:oh you:oo leave:ee this:ih heart:ah of:uh mine:eye be-:ee hind:eye",
  },
  Refrain {
    title: "A Day Too Soon",
    bridge: "When:eh the:uh mor-:aw ning:ih comes:uh to:oo take:ay the:uh moon:oo",
    hook: "Tell:eh it:ih that:aa it's:ih come:uh a:uh day:ay too:oo soon:oo",
  },
  Refrain {
    title: "Back to You",
    bridge: "A-:eh ny-:ee where:eh you:oo go:oh I'm:eye go-:oh ing:ih too:oo",
    hook: "Ev-:eh ery:ee road:oh I:eye know:oh comes:uh back:aa to:oo you:oo",
  },
  Refrain {
    title: "Call My Name",
    bridge: "E-:ee ven:eh if:ih the:uh world:er for-:aw gets:eh our:ow song:aw",
    hook: "Call:aw my:eye name:ay and:aa I:eye will:ih sing:ih a-:uh long:aw",
  },
]
