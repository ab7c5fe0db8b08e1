import test_tabs { css, open_blank_tab, open_tab, wait }
import ./screens/operator { load_washer, practice_until, press }

with test_tabs

test "a first visit has three free machines" {
  tab = open_tab("/")
  expect tab.texts(css("article h2")) == ["Washer 1", "Washer 2", "Sample washer"]
  expect tab.texts(css(".state"))[0] == "Free Up to 150 kg and 1,500 L"
}

test "an unknown address leads back to the floor" {
  tab = open_tab("/nowhere")
  tab.click("Back to the floor")
  expect tab.address() == "/"
}

test "a Turkish browser gets Turkish, with its decimal comma" {
  tab = open_blank_tab()
  tab.set_language("tr")
  tab.visit("/")
  tab.click("Yükle: Makine 1")
  tab.type("Kuru ağırlık (kg)", "137,5")
  tab.click("Partiyi başlat")
  expect tab.texts(css(".instruction")) == ["1.100 L su al"]
  tab.click("English")
  expect tab.texts(css(".instruction")) == ["Fill 1,100 L"]
}

test "in Turkish, a dose typed as 1.000 is never taken for one gram" {
  tab = open_tab("/")
  for label in ["Türkçe", "Deneme partisi yıka", "Partiyi başlat", "Su alındı"] { tab.click(label) }
  wait(1s)
  tab.click("Farklı miktar verdim")
  tab.type("Verilen miktar (g)", "1.000")
  tab.click("Kaydet")
  expect tab.is_visible("Bu iki farklı sayı olabilir. 1000 ya da 1 yazın.")
  tab.type("Verilen miktar (g)", "1000")
  tab.click("Kaydet")
  expect tab.texts(css(".doses b"))[0] == "1.000 g"
}

test "every screen fits a phone" {
  set_time_limit(120s)
  tab = load_washer(recipe: "Light bleach wash")
  tab.resize(360, 740)
  _ = practice_until(tab, "Check the shade")
  for address in [
    "/", "/load/2?practice=true", "/batches/1", "/records", "/records/1", "/recipes", "/recipes/5",
    "/machines",
  ] {
    tab.visit(address)
    expect (address, tab.overflows_horizontally(css("html"))) == (address, false)
  }
}

test "pressing at random never breaks the page" {
  set_time_limit(120s)
  tab = load_washer()
  tab.visit(each("/batches/1", "/recipes/5"))
  expect tab.run_random_steps(60) succeeds
}

test "all four departures can be recorded in Turkish, in practice and on a phone" {
  set_time_limit(120s)
  tab = load_washer(recipe: "Dark rinse wash")
  tab.resize(320, 640)
  for label in ["Türkçe", "Önce durula", "Farklı miktar su aldım", "Kaydet"] { press(tab, label) }
  expect tab.texts(css("dialog .alert")) == ["250 ile 1.500 L arasında, tam litre olarak girin."]
  tab.type("Alınan taze su (L)", "1.200")
  press(tab, "Kaydet")
  press(tab, "Süreyi başlat")
  tab.click("Erken durdur")
  expect tab.has_text(css("dialog"), "Bu durulama en az 1:30 çalışmadıkça sayılmaz")
  for label in ["Şimdi durdur", "Boşaltıldı"] { press(tab, label) }
  expect not tab.overflows_horizontally(css("html, .panel"))
  for label in ["Su alındı", "Verildi", "Verildi", "İlave ürün verdim"] { press(tab, label) }
  tab.type("Ürün", "Detergent")
  tab.type("İlave miktar (g)", "0")
  press(tab, "Kaydet")
  expect tab.is_visible("1 ile 30.000.000 gram arasında girin.")
  tab.type("İlave miktar (g)", "1500")
  press(tab, "Kaydet")
  tab.visit("/records/1?lang=tr")
  expect tab.texts(css(".deviations p")) == [
    "1. İsteğe bağlı durulama · Bu durulamayı operatör istedi.",
    "1. İsteğe bağlı durulama · Taze su, 640 L yerine 1.200 L alındı.",
    "1. İsteğe bağlı durulama · Tambur 3 dk yerine 1:00 çalıştı.",
    "2. Desize · Detergent, 1.500 g ilave verildi (saat 09:00).",
  ]
  expect tab.is_visible("çok kısa, sayılmadı") and not tab.overflows_horizontally(css("html"))
}
