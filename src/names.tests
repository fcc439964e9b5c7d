const constellations = """
  And Ant Aps Aqr Aql Ara Ari Aur Boo Cae Cam Cnc CVn CMa CMi Cap Car Cas Cen Cep Cet Cha Cir Col
  Com CrA CrB Crv Crt Cru Cyg Del Dor Dra Equ Eri For Gem Gru Her Hor Hya Hyi Ind Lac Leo LMi Lep
  Lib Lup Lyn Lyr Men Mic Mon Mus Nor Oct Oph Ori Pav Peg Per Phe Pic Psc PsA Pup Pyx Ret Sge Sgr
  Sco Scl Sct Ser Sex Tau Tel Tri TrA Tuc UMa UMi Vel Vir Vol Vul
  """

test "every star that's named by letters and a constellation is accepted" {
  letters = "ABCDEFGHIJKLMNOPQRSTUVWXYZ".char_list().map(letter => "{letter}")
  prefixes = letters + letters.flat_map(first => letters.map(second => first + second)) + ["α"]
  for constellation in constellations.words() {
    expect prefixes.filter(prefix => not is_name("{prefix} {constellation}")) == []
  }
}
