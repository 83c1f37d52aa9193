name,train
Ann,2F01
Ann,2F02
Ann,2S01
Ann,2S02
Ann,2N01
Ann,2N02
Ann,2F07
Ann,2F08
Ann,2S07
Ann,2S08
Bashir,2F03
Bashir,2F04
Bashir,2S03
Bashir,2S04
Bashir,2N03
Bashir,2N04
Bashir,2F09
Bashir,2F10
Bashir,2S09
Bashir,2S10
Bashir,2N09
Bashir,2N10
Carys,2F05
Carys,2F06
Carys,2S05
Carys,2S06
Carys,2N05
Carys,2N06
Carys,2N07
Carys,2N08
Carys,2F11
Carys,2F12
Dev,2S11
Dev,2S12
Dev,2N11
Dev,2N12
Dev,2F15
Dev,2F16
Elin,2F13
Elin,2F14
Elin,2S13
Elin,2S14
Kofi,2F01
Kofi,2F02
Kofi,2S01
Kofi,2S02
Kofi,2N03
Kofi,2N04
Kofi,2F07
Kofi,2F08
Kofi,2S07
Kofi,2S08
Lena,2F03
Lena,2F04
Lena,2S03
Lena,2S04
Lena,2N05
Lena,2N06
Lena,2F09
Lena,2F10
Lena,2S09
Lena,2S10
Mo,2N01
Mo,2N02
Mo,2F05
Mo,2F06
Mo,2S05
Mo,2S06
Mo,2N07
Mo,2N08
Mo,2F11
Mo,2F12
Mo,2S11
Mo,2S12
Nia,2N09
Nia,2N10
Nia,2F13
Nia,2F14
Nia,2S13
Nia,2S14
Owen,2N11
Owen,2N12
Owen,2F15
Owen,2F16
