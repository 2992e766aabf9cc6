import flagsize { Build, ByteCount, Flags, Model }

pub fn build(flags: [Int], bytes: ByteCount) -> Build { Build { flags: Flags.of(flags), bytes } }

pub fn answer(model: Model, flags: [Int]) -> Text { "{model.size_of(Flags.of(flags))}" }
