{
  "time_is_up: Time is up at {machine}.": "{machine}: süre doldu.",
  "stood_too_long: Standing too long in {machine}.": "{machine}: bekleme süresi aşıldı.",
  "sound_is_off: The alarm is silent. Press to turn it on.": "Alarm sessiz. Açmak için basın.",
  "title: Bath": "Banyo",
  "name: Bath name": "Banyo adı",
  "ratio: Water (L per kg)": "Flotte (L/kg)",
  "celsius: Temperature (°C)": "Sıcaklık (°C)",
  "minutes: Time (min)": "Süre (dk)",
  "shade_check: Check the shade before draining": "Boşaltmadan önce renk kontrolü",
  "spin: Spin after draining": "Boşalttıktan sonra sıkma",
  "doses: Doses, in the order they’re added": "Dozlar, verilme sırasıyla",
  "product: Product {number}": "Ürün {number}",
  "rate: Amount": "Miktar",
  "basis: Unit": "Birim",
  "leaves: Leaves": "Kalıntısı",
  "untracked: Not tracked": "İzlenmiyor",
  "remove_dose: Remove product {number}": "{number}. ürünü sil",
  "add_dose: Add a dose": "Doz ekle",
  "limits: Most residue allowed at the start (mg/kg), or blank for no limit": "Başlangıçta izin verilen en yüksek kalıntı (mg/kg); sınır yoksa boş bırakın",
  "incomplete: The bath and each of its products need a name.": "Banyonun ve her ürünün bir adı olmalı.",
  "leaves_is_blank: Choose what each product leaves, even if that’s “Not tracked”.": "Her ürünün kalıntısını seçin; “İzlenmiyor” da seçilebilir.",
  "ranges: Water can be 3 to 30 L per kg, heat 5 to 95 °C, time 1 to 240 min, an amount 0.01 to 1,000 g, and a limit 1 to 100,000 mg/kg.": "Flotte 3–30 L/kg, sıcaklık 5–95 °C, süre 1–240 dk, miktar 0,01–1.000 g, sınır 1–100.000 mg/kg olabilir.",
  "keep: Keep this bath": "Banyoyu onayla",
  "title: Baths": "Banyolar",
  "add: Add a bath": "Banyo ekle",
  "change: Edit {name}": "Düzenle: {name}",
  "remove: Remove {name}": "Sil: {name}",
  "no_baths: A recipe needs at least one bath before it can be run.": "Reçetenin çalışması için en az bir banyo gerekir.",
  "untracked_limit: “{bath}” limits {substance}, but no earlier bath’s product leaves it. That limit can’t bring a rinse.": "“{bath}” için {substance} sınırı var, ancak önceki banyolardaki hiçbir ürün bu kalıntıyı bırakmıyor. Bu sınır durulama ekletemez.",
  "doses: Added": "Verilen",
  "bath: Bath": "Banyo",
  "water: Held + fresh": "Tutulan + taze",
  "not_tracked: not tracked": "izlenmiyor",
  "residue: Residue at start": "Başlangıç kalıntısı",
  "runs: Runs": "Çalışma",
  "more_at: more, at {time}": "ilave, saat {time}",
  "run: {length} of {minutes} min, from {start}": "{length} / {minutes} dk, başlangıç {start}",
  "unfinished_run: from {start}, with no stop recorded": "başlangıç {start}, duruş kaydı yok",
  "shade: Shade: {verdict}": "Renk: {verdict}",
  "rinse_first: Rinse first": "Önce durula",
  "other_fill: I filled a different amount": "Farklı miktar su aldım",
  "fresh_liters: Liters of fresh water": "Alınan taze su (L)",
  "fill_range: Enter {least, number} to {most, number} L, in whole liters.": "{least, number} ile {most, number} L arasında, tam litre olarak girin.",
  "other_amount: I added a different amount": "Farklı miktar verdim",
  "grams_added: Grams added": "Verilen miktar (g)",
  "added_more: I added more": "İlave ürün verdim",
  "product: Product": "Ürün",
  "more_grams: Further grams": "İlave miktar (g)",
  "change_minutes: Change the minutes": "Süreyi değiştir",
  "extension_minutes: Minutes for this extension": "Bu uzatmanın süresi (dk)",
  "all_that_is_left: The recipe’s maximum leaves {most} min for it.": "Reçeteye göre bunun için en fazla {most} dk uzatma hakkı var.",
  "minutes_range: Enter 1 to {most} min, in whole minutes.": "1 ile {most} dk arasında, tam dakika olarak girin.",
  "change: Change": "Değiştir",
  "rinses_follow: The residue and the rinses are worked out from what really went in.": "Kalıntı ve durulamalar, gerçekten verilen miktara göre hesaplanır.",
  "record: Record it": "Kaydet",
  "cancel: Cancel": "Vazgeç",
  "undo: Undo last step": "Son adımı geri al",
  "abandon: Abandon batch": "Partiyi iptal et",
  "ask_to_abandon: Abandon this batch?": "Bu parti iptal edilsin mi?",
  "abandon_detail: It can’t be resumed. Its record is kept, and the machine is shown as free.": "Partiye devam edilemez. Kaydı saklanır ve makine boş görünür.",
  "confirm_abandon: Abandon": "İptal et",
  "save: Save": "Kaydet",
  "has_changed: This has been changed or removed in another tab since you opened it.": "Siz açtıktan sonra bu kayıt başka bir sekmede değiştirildi ya da silindi.",
  "will_be_lost: If you save yours, that change is lost.": "Sizinkini kaydederseniz o değişiklik kaybolur.",
  "save_mine: Save mine": "Benimkini kaydet",
  "ask_to_discard: Throw away what you typed?": "Yazdıklarınız silinsin mi?",
  "discard: Throw it away": "Sil",
  "keep_editing: Keep editing": "Düzenlemeye devam et",
  "run: Run {time}": "{time} çalıştır",
  "shade: Check the shade": "Rengi kontrol et",
  "fill: Fill {water}": "{water} su al",
  "dose: Add {weight}": "{weight} ver",
  "stop: Stop the drum +{overrun}": "Tamburu durdur +{overrun}",
  "drain: Drain": "Suyu boşalt",
  "drain_and_spin: Drain and spin": "Suyu boşalt ve sık",
  "unload: Unload": "Kotları çıkar",
  "abandoned: Abandoned": "İptal edildi",
  "title: Machine": "Makine",
  "name: Name": "Ad",
  "max_kg: Largest load (kg)": "En fazla yük (kg)",
  "min_liters: Lowest level (L)": "En düşük seviye (L)",
  "max_liters: Highest level (L)": "En yüksek seviye (L)",
  "drained_pickup: Water held after a drain (%)": "Boşaltma sonrası tutulan su (%)",
  "spun_pickup: Water held after a spin (%)": "Sıkma sonrası tutulan su (%)",
  "how_to_measure: To find the water held, weigh a load dry and then wet. If 100 kg becomes 180 kg, it holds 80%.": "Tutulan suyu bulmak için yükü önce kuru, sonra ıslak tartın. 100 kg yük 180 kg geliyorsa %80 su tutuyordur.",
  "levels_swapped: The lowest level can’t be above the highest.": "En düşük seviye, en yüksek seviyeyi aşamaz.",
  "pickups_swapped: A spin can’t leave more water than a drain.": "Sıkma, boşaltmadan daha çok su bırakamaz.",
  "title: Deviations": "Sapmalar",
  "shade: Last shade check: {verdict}.": "Son renk kontrolü: {verdict}.",
  "extra_rinse: The operator chose this rinse.": "Bu durulamayı operatör istedi.",
  "fill: The fresh water was {filled}, in place of {asked}.": "Taze su, {asked} yerine {filled} alındı.",
  "dose: {product} was {added}, in place of {asked}.": "{product}, {asked} yerine {added} verildi.",
  "top_up: {added} more of {product} was added, at {time}.": "{product}, {added} ilave verildi (saat {time}).",
  "in_progress: In the machine": "Makinede",
  "as_written: To recipe": "Reçeteye uygun",
  "with_deviations: With deviations": "Sapma var",
  "off_shade: Off shade": "Renk tutmadı",
  "no_deviations: None recorded.": "Kayıtlı sapma yok.",
  "time: The drum ran {length}, in place of {minutes} min.": "Tambur {minutes} dk yerine {length} çalıştı.",
  "stand: The jeans stood {length}, over the limit of {minutes} min.": "Kotlar banyoda {length} bekledi; sınır {minutes} dk.",
  "dry_cloth: Water at {heat}. The cloth is dry, so this is the whole bath.": "Su sıcaklığı {heat}. Kumaş kuru olduğu için banyonun tamamı bu.",
  "wet_cloth: Water at {heat}. The cloth already holds {held}, which makes {total}.": "Su sıcaklığı {heat}. Kumaşta zaten {held} var, toplam {total} olacak.",
  "lowest_level: That’s the machine’s lowest level. The recipe’s ratio alone would give {water}.": "Bu, makinenin en düşük seviyesi. Yalnızca reçetenin flottesiyle {water} olurdu.",
  "has_to_wait: “{bath}” has to wait. {substance} is at {amount, number} mg/kg, and its limit is {limit, number}.": "“{bath}” henüz başlayamaz. {substance} {amount, number} mg/kg, sınır ise {limit, number}.",
  "filled: Filled": "Su alındı",
  "added: Added": "Verildi",
  "hold_heat: Hold the bath at {heat}.": "Banyoyu {heat} sıcaklıkta tutun.",
  "start: Start the timer": "Süreyi başlat",
  "stopped: Drum stopped": "Tambur durdu",
  "stop_early: Stop early": "Erken durdur",
  "ask_to_stop: Stop before the time is up?": "Süre dolmadan durdurulsun mu?",
  "stop_is_recorded: The record will show how long the drum ran.": "Tamburun ne kadar çalıştığı kayda geçer.",
  "will_not_count: This rinse won’t count, or take any residue away, unless it has run for {time}.": "Bu durulama en az {time} çalışmadıkça sayılmaz ve kalıntıyı azaltmaz.",
  "stop_now: Stop now": "Şimdi durdur",
  "will_keep: The cloth will keep about {water}.": "Kumaşta yaklaşık {water} kalacak.",
  "drained: Drained": "Boşaltıldı",
  "title: Residue in the wet jeans": "Islak kotlardaki kalıntı",
  "explanation: In mg for each kg of cloth after each drain, on a log scale. A line is the next bath’s limit, and a bar above it brings a rinse.": "Her boşaltmadan sonra kg kumaş başına mg, logaritmik ölçekte. Çizgi sonraki banyonun sınırıdır; çubuk onu aşarsa durulama eklenir.",
  "forecast: Pale bars are still to come.": "Soluk çubuklar sıradaki banyolardır.",
  "nothing: There’s no residue to show.": "Gösterilecek kalıntı yok.",
  "after_bath: After bath": "Biten banyo",
  "earlier_baths: Earlier baths": "Önceki banyolar",
  "later_baths: More baths": "Sonraki banyolar",
  "limit: limit {amount, number}": "sınır {amount, number}",
  "held: Held in the cloth": "Kumaşta tutulan",
  "fresh: Fresh water": "Taze su",
  "compare: Dry a piece, and hold it beside the approved sample.": "Bir parçayı kurutup onaylı numuneyle karşılaştırın.",
  "used: Extensions so far: {used} of {most} min.": "Şimdiye kadarki uzatma: {used} / {most} dk.",
  "run_late: Run late: {minutes} min.": "Geç durdurma: {minutes} dk.",
  "run_more: Run {minutes} min more": "{minutes} dk daha çalıştır",
  "is_extension: This is an extension. After it, {left} min of extensions will be left.": "Bu bir uzatmadır. Bundan sonra {left} dk uzatma hakkı kalacak.",
  "no_time_left: No time left, so drain": "Süre kalmadı, boşalt",
  "then_drain: Drain": "Suyu boşalt",
  "still_dark: The recipe allows {most} min of extensions, and no more. Drain, and tell the supervisor that the shade is still dark.": "Reçete en fazla {most} dk uzatmaya izin veriyor. Suyu boşaltın ve rengin hâlâ koyu olduğunu vardiya amirine bildirin.",
  "gone_light: More time would only make it lighter. Drain at once, and tell the supervisor.": "Uzatmak rengi daha da açar. Suyu hemen boşaltın ve vardiya amirine bildirin.",
  "minutes: {count, number} min": "{count, number} dk",
  "shade_check: shade check": "renk kontrolü",
  "spin: spin": "sıkma",
  "added_rinse: Added rinse": "Ek durulama",
  "extra_rinse: Extra rinse": "İsteğe bağlı durulama",
  "too_short: too short to count": "çok kısa, sayılmadı",
  "batch: Batch {number}": "Parti {number}",
  "practice_batch: Practice batch {number}": "Deneme partisi {number}",
  "enzyme: Enzyme": "Enzim",
  "alkali: Alkali": "Alkali",
  "acid: Acid": "Asit",
  "chlorine: Chlorine": "Klor",
  "sulfite: Sulfite": "Sülfit",
  "detergent: Detergent": "Deterjan",
  "too_dark: Too dark": "Fazla koyu",
  "matches: Matches": "Uygun",
  "too_light: Too light": "Fazla açık",
  "title: Wash floor": "Yıkamahane",
  "introduction: Load a machine, and be guided through every fill, dose, run and drain.": "Bir makine yükleyin; su alma, dozlama, çalıştırma ve boşaltma adım adım gösterilsin.",
  "is_free: Free": "Boş",
  "capacity: Up to {weight} and {water}": "En fazla {weight} ve {water}",
  "load: Load {machine}": "Yükle: {machine}",
  "go_to: Go to {machine}": "Aç: {machine}",
  "no_machines: There are no machines yet. Add one under Machines.": "Henüz makine yok. Makineler bölümünden ekleyin.",
  "invitation: New here? Wet jeans carry water and chemicals from one bath into the next. This guide takes that water off each fill, and adds rinses until the jeans are clean enough to go on.": "İlk kez mi kullanıyorsunuz? Islak kotlar bir banyodan ötekine su ve kimyasal taşır. Bu kılavuz o suyu her dolumdan düşer ve kotlar yeterince temizlenene kadar durulama ekler.",
  "practice: Try a practice batch": "Deneme partisi yıka",
  "progress: Bath {number} of {count} · {bath}": "Banyo {number} / {count} · {bath}",
  "open_record: Open the batch record": "Parti kaydını aç",
  "brand: Denim Wash": "Denim Yıkama",
  "floor: Floor": "Yıkamahane",
  "not_found: There’s nothing here. It may have been deleted.": "Burada bir şey yok. Silinmiş olabilir.",
  "back_to_floor: Back to the floor": "Yıkamahaneye dön",
  "records: Records": "Kayıtlar",
  "machines: Machines": "Makineler",
  "recipes: Recipes": "Reçeteler",
  "unreadable: Your saved recipes and machines can’t be read, so these are the examples.": "Kayıtlı reçeteleriniz ve makineleriniz okunamadığı için örnekler gösteriliyor.",
  "no_batches: This browser can’t read the saved batches, so there’s no telling which machines are in use. Allow storage, and reload.": "Bu tarayıcı kayıtlı partileri okuyamadığı için hangi makinelerin dolu olduğu bilinmiyor. Depolamaya izin verin ve sayfayı yenileyin.",
  "other_tab: Another tab has changes that it couldn’t save, so this one can’t change a batch. Carry on in that tab, or free some space.": "Başka bir sekmede kaydedilemeyen değişiklikler olduğu için bu sekmede parti değiştirilemez. O sekmeden devam edin ya da yer açın.",
  "title: Load {machine}": "Yükleme: {machine}",
  "no_baths: This recipe has no baths yet.": "Bu reçetede henüz banyo yok.",
  "start: Start the batch": "Partiyi başlat",
  "practice: Practice, with a second for each minute": "Deneme: her dakika bir saniye sürer",
  "recipe: Recipe": "Reçete",
  "weight: Dry weight (kg)": "Kuru ağırlık (kg)",
  "needs_recipe: Choose a recipe to see the plan. You can add one under Recipes.": "Planı görmek için bir reçete seçin. Reçeteler bölümünden ekleyebilirsiniz.",
  "needs_weight: Enter the dry weight to see the plan: 1 kg to {most}, with one decimal at most.": "Planı görmek için kuru ağırlığı girin: 1 kg ile {most} arasında, en fazla bir ondalık basamakla.",
  "too_heavy: This machine takes at most {most}. Split the load, or use a larger machine.": "Bu makine en fazla {most} alır. Yükü bölün ya da daha büyük bir makine kullanın.",
  "too_much_water: A bath would need {needed}, and this machine holds {most}. Lighten the load.": "Bir banyo için {needed} gerekiyor, bu makine ise {most} alıyor. Yükü azaltın.",
  "fresh_water: Fresh water": "Taze su",
  "carried_water: Carried by the cloth": "Kumaşın taşıdığı",
  "run_time: Run time": "Çalışma süresi",
  "added_rinses: Added rinses": "Ek durulama",
  "lot: Lot or order": "Lot veya sipariş",
  "operator: Operator": "Operatör",
  "is_busy: This machine has a batch in it.": "Bu makinede bir parti var.",
  "no_storage: The batch wasn’t started, because this browser can’t save it. Free some space or allow storage, and reload.": "Bu tarayıcı partiyi kaydedemediği için parti başlatılmadı. Yer açın ya da depolamaya izin verin ve sayfayı yenileyin.",
  "go_to_batch: Go to the batch": "Partiye git",
  "title: Machines": "Makineler",
  "add: Add a machine": "Makine ekle",
  "explanation: A change applies to the batches that are loaded after it.": "Değişiklik, bundan sonra yüklenen partiler için geçerlidir.",
  "description: Up to {weight} · {least} to {most} · cloth holds {drained}% drained, {spun}% spun": "En fazla {weight} · {least} – {most} · kumaş boşaltınca %{drained}, sıkınca %{spun} su tutar",
  "ask_to_remove: Remove {name}?": "{name} silinsin mi?",
  "confirm_removal: Remove": "Sil",
  "name: Recipe name": "Reçete adı",
  "ratio: Rinse water (L per kg)": "Durulama flottesi (L/kg)",
  "celsius: Rinse heat (°C)": "Durulama sıcaklığı (°C)",
  "minutes: Rinse time (min)": "Durulama süresi (dk)",
  "added_rinses: Each added rinse": "Her ek durulama",
  "copy_of: {name} (copy)": "{name} (kopya)",
  "extensions: If the shade is too dark": "Renk fazla koyuysa",
  "extension_minutes: One extension (min)": "Bir uzatma (dk)",
  "max_extension_minutes: Most in a batch (min)": "Bir partide en fazla (dk)",
  "stands: In a bath that has doses": "Doz verilen bir banyoda",
  "longest_stand_minutes: Longest stand (min)": "En uzun bekleme (dk)",
  "ask_to_leave: Leave without saving this recipe?": "Reçete kaydedilmeden çıkılsın mı?",
  "title: Recipes": "Reçeteler",
  "add: Add a recipe": "Reçete ekle",
  "explanation: The recipes that come with this page are only examples. Enter your own before a real wash.": "Bu sayfayla gelen reçeteler yalnızca örnektir. Gerçek bir yıkamadan önce kendi reçetelerinizi girin.",
  "duplicate: Copy {name}": "Kopyala: {name}",
  "records_stay: Batches that used it keep their own copy.": "Bu reçeteyi kullanan partiler kendi kopyalarını saklar.",
  "weight: Dry weight": "Kuru ağırlık",
  "extensions: Extensions": "Uzatmalar",
  "print: Print": "Yazdır",
  "resume: Back to the prompts": "Adımlara dön",
  "machine: Machine": "Makine",
  "loaded: Loaded": "Yükleme",
  "ended: Ended": "Bitiş",
  "minutes_of: {used} of {most} min": "{used} / {most} dk",
  "minutes_and_late: {used} of {most} min, and {late} min run late": "{used} / {most} dk, ayrıca {late} dk geç durdurma",
  "remarks: Remarks": "Notlar",
  "supervisor: Supervisor": "Vardiya amiri",
  "title: Batch records": "Parti kayıtları",
  "batch: Batch": "Parti",
  "unreadable: {count, plural, one {# saved batch can’t be read, and isn’t} other {# saved batches can’t be read, and aren’t}} listed.": "{count, plural, one {# kayıtlı parti} other {# kayıtlı parti}} okunamadığı için listede yok.",
  "no_records: There are no batches yet. Load a machine, and its record will be here.": "Henüz parti yok. Bir makine yüklediğinizde kaydı burada görünür.",
  "outcome: Outcome": "Sonuç",
  "washer: Washer {number}": "Makine {number}",
  "sample_washer: Sample washer": "Numune makinesi",
  "mid_blue: Mid-blue enzyme wash": "Orta mavi enzim yıkama",
  "light_bleach: Light bleach wash": "Açık ton ağartma",
  "dark_rinse: Dark rinse wash": "Koyu rinse yıkama",
  "desize: Desize": "Haşıl sökme",
  "rinse: Rinse": "Durulama",
  "enzyme_wash: Enzyme wash": "Enzim yıkama",
  "enzyme_stop: Enzyme stop": "Enzim öldürme",
  "bleach: Bleach": "Ağartma",
  "neutralize: Neutralize": "Nötralizasyon",
  "soften: Soften": "Yumuşatma",
  "amylase: Amylase": "Amilaz",
  "acetic_acid: Acetic acid": "Asetik asit",
  "cellulase: Cellulase": "Selülaz",
  "soda_ash: Soda ash": "Soda",
  "hypochlorite: Sodium hypochlorite": "Sodyum hipoklorit",
  "metabisulfite: Sodium metabisulfite": "Sodyum metabisülfit",
  "softener: Silicone softener": "Silikon yumuşatıcı",
  "new_machine: New washer": "Yeni makine",
  "new_recipe: New recipe": "Yeni reçete",
  "table_search: Search": "Ara",
  "table_filter: Filter by {column}": "{column} filtresi",
  "table_filter_in_use: Filter by {column} ({count, number})": "{column} filtresi ({count, number})",
  "table_yes: Yes": "Evet",
  "table_no: No": "Hayır",
  "table_number: {n, number}": "{n, number}",
  "table_reset: Reset": "Sıfırla",
  "table_columns: Columns": "Sütunlar",
  "table_resize: Resize {column}": "{column} sütununu boyutlandır",
  "table_sort: Sort by": "Sırala",
  "table_unsorted: Default order": "Varsayılan sıra",
  "table_ascending: {column}, ascending": "{column}, artan",
  "table_descending: {column}, descending": "{column}, azalan",
  "table_sort_rank: {column}, sort {rank, number}": "{column}, {rank, number}. sıralama",
  "table_blank: (blank)": "(boş)",
  "table_loading: Loading…": "Yükleniyor…",
  "table_no_rows: Nothing here yet": "Henüz bir şey yok",
  "table_no_matches: No results": "Sonuç yok",
  "table_no_matches_hint: Try other words, or fewer filters.": "Başka sözcükler deneyin ya da filtreleri azaltın.",
  "table_clear_filters: Clear filters": "Filtreleri temizle",
  "table_select_row: Select {row}": "Seç: {row}",
  "table_select_page: Select all rows shown": "Görünen tüm satırları seç",
  "table_select_all: Select all {total, number}": "Tümünü seç ({total, number})",
  "table_selected: {count, number} of {total, number} selected": "{count, number} / {total, number} seçili",
  "table_clear_selection: Clear selection": "Seçimi temizle",
  "table_showing: {first, number}–{last, number} of {total, number}": "{first, number}–{last, number} / {total, number}",
  "table_page_size: Rows per page": "Sayfa başına satır",
  "pagination_pages: Pages": "Sayfalar",
  "pagination_page: Page {page, number}": "Sayfa {page, number}",
  "pagination_number: {page, number}": "{page, number}",
  "pagination_previous: Previous page": "Önceki sayfa",
  "pagination_next: Next page": "Sonraki sayfa",
  "sortable_handle: Move {row}": "Taşı: {row}",
  "sortable_lifted: Picked up {row}, {at} of {count} in {list}. The arrow keys move it, Space drops it, and Escape cancels.": "{row} tutuldu, {list} içinde {at} / {count}. Ok tuşları taşır, Boşluk bırakır, Esc iptal eder.",
  "sortable_moved: {row} is {at} of {count} in {list}.": "{row}, {list} içinde {at} / {count}.",
  "sortable_dropped: Dropped {row}, {at} of {count} in {list}.": "{row} bırakıldı, {list} içinde {at} / {count}.",
  "sortable_canceled: Canceled. {row} is back at {at} of {count} in {list}.": "İptal edildi. {row} yeniden {list} içinde {at} / {count}.",
  "sortable_gone: {row} is no longer in {list}.": "{row} artık {list} içinde değil.",
  "document: Denim Wash Floor Guide": "Denim Yıkama Kılavuzu",
  "text: This isn't valid.": "Bu geçerli değil.",
  "text: Enter a whole number.": "Bir tam sayı girin.",
  "text: Enter a plain number such as 1.5, with at most 1 decimal place.": "1,5 gibi, en fazla 1 ondalık basamaklı bir sayı girin.",
  "text: Enter a plain number such as {example}, with at most {count} decimal places.": "{example} gibi, en fazla {count} ondalık basamaklı bir sayı girin.",
  "text: Choose one of the options.": "Seçeneklerden birini seçin.",
  "text: Part of this form may not have loaded. Continue anyway?": "Formun bir bölümü yüklenmemiş olabilir. Yine de devam edilsin mi?",
  "text: This form hasn't finished loading. Please try again.": "Form henüz yüklenmedi. Lütfen yeniden deneyin.",
  "text: This page changed before you could answer “{text}”": "Siz “{text}” sorusunu yanıtlayamadan sayfa değişti.",
  "text: Your changes couldn't be saved on this device.": "Değişiklikleriniz bu cihaza kaydedilemedi.",
  "text: That wasn't saved, because this has changed since you opened it. Please check it and try again.": "Siz açtıktan sonra değiştiği için kaydedilmedi. Lütfen kontrol edip yeniden deneyin.",
  "text: A change wasn't kept, because its item has been closed, replaced or removed.": "İlgili öğe kapatıldığı, değiştirildiği ya da silindiği için bir değişiklik saklanmadı.",
  "text: Dismiss": "Kapat",
  "text: Enter the year in full.": "Yılı tam olarak girin.",
  "text: That could be two numbers. Write {whole} or {decimal}.": "Bu iki farklı sayı olabilir. {whole} ya da {decimal} yazın.",
  "text: You typed {typed}, which this field would take for {value}.": "{typed} yazdınız; bu alan bunu {value} olarak okur.",
  "text: This page has changed, and your text may not have been saved. You had typed: “{text}”": "Sayfa değişti ve yazdıklarınız kaydedilmemiş olabilir. Yazdığınız: “{text}”",
  "text: Some of what you typed was missed while the form was busy. Please check the form before you send it.": "Form meşgulken yazdıklarınızın bir bölümü alınamadı. Göndermeden önce formu kontrol edin.",
  "text: The form was busy, so it didn't take what you typed: “{text}”": "Form meşgul olduğu için yazdığınız alınmadı: “{text}”",
  "text: The form was busy, so your last press didn't count.": "Form meşgul olduğu için son basışınız sayılmadı.",
  "text: This is required.": "Bu alan zorunlu.",
  "text: Something went wrong.": "Bir sorun oluştu.",
  "text: Part of it may have been done, so please check.": "Bir bölümü yapılmış olabilir, lütfen kontrol edin.",
  "text: This may or may not have been saved. Please check.": "Kaydedilip kaydedilmediği belli değil. Lütfen kontrol edin.",
  "text: This page did not load fully.": "Sayfa tam yüklenmedi.",
  "text: Reload": "Yeniden yükle",
  "text: (what you haven't saved will be lost)": "(kaydetmedikleriniz kaybolur)",
  "text: Enter 1 to 1,000 kg.": "1 ile 1.000 kg arasında girin.",
  "text: Enter 0 to 30,000,000 grams.": "0 ile 30.000.000 gram arasında girin.",
  "text: Enter 1 to 30,000,000 grams.": "1 ile 30.000.000 gram arasında girin.",
  "text: Enter 1 to 10,000 liters.": "1 ile 10.000 litre arasında girin.",
  "text: Enter 20 to 150%.": "%20 ile %150 arasında girin.",
  "text: Enter 3 to 30 liters per kg.": "Kg başına 3 ile 30 litre arasında girin.",
  "text: Enter 1 to 240 minutes.": "1 ile 240 dakika arasında girin.",
  "text: Enter 0 to 240 minutes.": "0 ile 240 dakika arasında girin.",
  "text: Enter 5 to 95 °C.": "5 ile 95 °C arasında girin.",
  "text: Enter a name.": "Bir ad girin.",
  "text: Cancel": "Vazgeç",
  "text: OK": "Tamam",
  "text: This browser is too old for this page, so parts of it may not work.": "Bu tarayıcı çok eski olduğu için sayfanın bazı bölümleri çalışmayabilir."
}
