// Which words belong to each pattern of letters. See shapes.stet for the notation.
import ./pattern { Pattern }
import ./shapes { Shape }

pub data Family {
  pattern: Pattern,
  members: List<Shape>,
  exceptions: List<Shape>,
  lookalikes: List<Shape>,  // Here the same letters are doing another job.
}

pub const families = [
  family(
    :ai_ay,
    "[ai]C [ay]$",
    exceptions: "s[ai]d cr[ay]on ^th[ey]$ ^s[ay]s ag[ai]n pl[ai]d m[ay]or ^ob[ey] ^pr[ey] qu[ay]",
    lookalikes: """
      [ai]r capt[ai]n ount[ai]n ert[ai]n curt[ai]n barg[ai]n vill[ai]n brit[ai]n cel[ai]n
      [ai]sle [ai]c n[ai]ve pl[ai]t chapl[ai]n chieft[ai]n ^d[ai]s$ ^th[ai] jud[ai]sm n[ai]ssance
      [ai]k gu[ay]
      """,
  ),
  family(
    :ee_ea,
    "[ee] [ea]C ^C[ea]$ ^Cl[ea]$",
    exceptions: """
      br[ea]d gr[ea]t h[ea]d d[ea]d r[ea]dy spr[ea]d thr[ea]d tr[ea]d dr[ea]d st[ea]d
      m[ea]dow br[ea]th$ br[ea]thless d[ea]th w[ea]ther f[ea]ther l[ea]ther h[ea]ther h[ea]lth w[ea]lth
      st[ea]lth m[ea]nt$ d[ea]lt r[ea]lm dr[ea]mt l[ea]pt l[ea]nt sw[ea]t thr[ea]t h[ea]vy
      h[ea]vier h[ea]viest h[ea]vily h[ea]ven h[ea]viness m[ea]sur pl[ea]sur tr[ea]sur
      pl[ea]sant ph[ea]sant p[ea]sant w[ea]pon j[ea]lous d[ea]f br[ea]st br[ea]k st[ea]k
      cl[ea]nse cl[ea]nsing cl[ea]nliness r[ea]dily r[ea]die r[ea]diness z[ea]lo l[ea]den l[ea]ven
      br[ea]thy br[ea]thtak p[eo]ple
      """,
    lookalikes: """
      [ea]r [ee]r ^b[ee]n$ cr[ea]te cr[ea]ti cr[ea]to oc[ea]n cer[ea]l id[ea] ^ar[ea] r[ea]ct
      ^th[ea]t r[ea]li r[ea]pp g[ea]n [ea]bl ^y[ea] mil[ea]ge europ[ea]n ran[ea]n br[ea]thed
      br[ea]thing tr[ea]cher end[ea]v lin[ea] m[ea]nder pr[ea]mble r[ea]ss r[ea]dj r[ea]ff d[ea]ct
      cav[ea]t perm[ea] pancr[ea]s her[ea] acr[ea]ge s[ea]ttle kor[ea]n ^s[ea]n$ bb[ea]n gen[ea]l
      cr[ea]nt naus[ea] matin[ee] fianc[ee] ^entr[ee] pur[ee] toup[ee] ^mel[ee] b[ee]thoven
      ^r[ee]n ^r[ee]lect pr[ee]x pr[ee]mpt azal[ea] corn[ea] ol[ea]nder r[ea]dmi r[ea]nim r[ea]gent
      s[ea]nce chil[ea]n n[ea]nder pin[ea]pple lim[ea]de orang[ea]de
      """,
  ),
  family(
    :ie_ei,
    "c[ei]C [ie]f [ie]v [ie]ld [ie]ce [ie]rc pr[ie]st shr[ie]k s[ie]ge",
    exceptions: """
      w[ei]rd s[ei]ze prot[ei]n s[ei]zing s[ei]zure caff[ei]ne [ei]ther spec[ie]s th[ei]r [ei]ght
      w[ei]gh n[ei]gh sl[ei]gh r[ei]gn v[ei]n v[ei]l r[ei]ndeer l[ei]sure sc[ie]nce anc[ie]nt
      soc[ie]ty glac[ie]r effic[ie]nt suffic[ie]nt fr[ie]nd s[ie]ve
      """,
    lookalikes: "misch[ie] kerch[ie]f med[ie]val",
  ),
  family(
    :oa_ow,
    """
        [oa]C sn[ow] gr[ow]$ bl[ow]$ sl[ow] sh[ow]$ thr[ow]$ gl[ow]$ kn[ow]$ fl[ow]$ cr[ow]$
        ^l[ow]$ ^m[ow]$ ^t[ow]$ ll[ow]$ rr[ow]$ ad[ow]$ wind[ow] bel[ow] elb[ow] rainb[ow]
        """,
    exceptions: "b[ow]l ^[ow]n coc[oa] br[oa]d ^t[oe]$ th[ough]$",
    lookalikes: """
      [oa]r k[oa]la ^[oa]sis ^all[ow] disall[ow] c[oa]liti c[oa]gul ^b[oa]s$ cr[oa]ti [oa]ct
      c[oa]lesc ^n[oa]h
      """,
  ),
  family(
    :oi_oy,
    "[oi]C [oy]$",
    exceptions: "[oy]ster r[oy]al l[oy]al v[oy]age b[oy]cott garg[oy]le",
    lookalikes: """
      [oi]ng [oi]r tort[oi]se porp[oi]se her[oi] c[oi]nci sol[oi]st st[oi]c eg[oi]s ob[oi]st z[oi]c
      conn[oi]ss cham[oi]s illin[oi]s bourge[oi]s [oi]sm
      """,
  ),
  family(
    :ou_ow,
    """
        [ou]nd [ou]nt [ou]nc [ou]t [ou]d [ou]se$ [ou]ch ^c[ow]$ ^h[ow]$ ^n[ow]$ ^v[ow]$ ^w[ow]$
        ^all[ow]$ br[ow]$ meh[ow] d[ow]n t[ow]n br[ow]n cl[ow]n cr[ow]n fr[ow]n dr[ow]n g[ow]n [ow]l$
        disall[ow]$
        """,
    exceptions: """
      cr[ow]d ^f[ou]l n[ou]n$ fl[ow]er sh[ow]er t[ow]er p[ow]er t[ow]el v[ow]el p[ow]der c[ow]ard
      """,
    lookalikes: """
      b[ow]l w[ou]nd c[ou]ntr ^r[ou]t r[ou]tine y[ou] s[ou]thern t[ou]ch b[ou]tique c[ou]th
      rag[ou]t b[ou]doir plym[ou]th portsm[ou]th cr[ou]ton g[ou]da land[ow]n
      """,
  ),
  family(:igh, "C[igh]", lookalikes: "b[igh]V p[igh]V"),
  family(:ck, "V[ck]", exceptions: "^tre[k] ^ya[k]$ ^wo[k]$"),
  family(
    :tch,
    "V[tch]",
    exceptions: "mu[ch] ri[ch]$ whi[ch] su[ch] sandwi[ch] atta[ch] deta[ch] tou[ch]",
  ),
  family(:dge, "V[dge] V[dg]ing", lookalikes: "hea[dge]ar"),
  family(
    :silent,
    """
        ^[k]n ^[w]r ^lam[b]$ com[b]$ lim[b]$ thum[b] crum[b]$ ^num[b]$ ^dum[b]$ ^tom[b]$ ^bom[b]$
        plum[b] clim[b]
        """,
    lookalikes: "crum[b]ly thum[b]elina",
  ),
  family(
    :le,
    "C[le]$",
    exceptions: """
      cam[el]$ anim[al] penc[il] tunn[el] trav[el] lab[el] mod[el] ang[el]$ lev[el] squirr[el]
      met[al]$ med[al]$ ped[al] hospit[al]$ foss[il] pup[il]
      """,
    lookalikes: "is[le] l[le] [le]ed char[le]s sophoc[le]s",
  ),
  family(
    :tion,
    "[tion]$",
    exceptions: """
      mi[ssion] magi[cian] o[cean] pa[ssion] se[ssion] discu[ssion] expre[ssion] man[sion]
      ten[sion] musi[cian] electri[cian] cu[shion] fa[shion]
      """,
    lookalikes: "s[tion] equa[tion]",
  ),
]

fn family(pattern: Pattern, members: Str, exceptions: Str = "", lookalikes: Str = "") -> Family {
  Family {
    pattern,
    members: read_shapes(members),
    exceptions: read_shapes(exceptions),
    lookalikes: read_shapes(lookalikes),
  }
}

fn read_shapes(text: Str) -> List<Shape> { text.words().list().map(word => Shape(word)) }
