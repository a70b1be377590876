{
  "deps/extra/data_table/data_table.Say.table_ascending: {column}, ascending": "{column}, rosnąco",
  "deps/extra/data_table/data_table.Say.table_blank: (blank)": "(puste)",
  "deps/extra/data_table/data_table.Say.table_clear_filters: Clear filters": "Wyczyść filtry",
  "deps/extra/data_table/data_table.Say.table_clear_selection: Clear selection": "Odznacz wszystko",
  "deps/extra/data_table/data_table.Say.table_columns: Columns": "Kolumny",
  "deps/extra/data_table/data_table.Say.table_descending: {column}, descending": "{column}, malejąco",
  "deps/extra/data_table/data_table.Say.table_filter: Filter by {column}": "Filtruj: {column}",
  "deps/extra/data_table/data_table.Say.table_filter_in_use: Filter by {column} ({count, number})": "Filtruj: {column} ({count, number})",
  "deps/extra/data_table/data_table.Say.table_loading: Loading…": "Wczytywanie…",
  "deps/extra/data_table/data_table.Say.table_no: No": "Nie",
  "deps/extra/data_table/data_table.Say.table_no_matches: No results": "Brak wyników",
  "deps/extra/data_table/data_table.Say.table_no_matches_hint: Try other words, or fewer filters.": "Użyj innych słów lub mniejszej liczby filtrów.",
  "deps/extra/data_table/data_table.Say.table_no_rows: Nothing here yet": "Nic tu jeszcze nie ma",
  "deps/extra/data_table/data_table.Say.table_number: {n, number}": "{n, number}",
  "deps/extra/data_table/data_table.Say.table_page_size: Rows per page": "Wierszy na stronie",
  "deps/extra/data_table/data_table.Say.table_reset: Reset": "Wyczyść",
  "deps/extra/data_table/data_table.Say.table_resize: Resize {column}": "Zmień szerokość: {column}",
  "deps/extra/data_table/data_table.Say.table_search: Search": "Szukaj",
  "deps/extra/data_table/data_table.Say.table_select_all: Select all {total, number}": "Zaznacz wszystkie ({total, number})",
  "deps/extra/data_table/data_table.Say.table_select_page: Select all rows shown": "Zaznacz widoczne wiersze",
  "deps/extra/data_table/data_table.Say.table_select_row: Select {row}": "Zaznacz: {row}",
  "deps/extra/data_table/data_table.Say.table_selected: {count, number} of {total, number} selected": "Zaznaczono {count, number} z {total, number}",
  "deps/extra/data_table/data_table.Say.table_showing: {first, number}–{last, number} of {total, number}": "{first, number}–{last, number} z {total, number}",
  "deps/extra/data_table/data_table.Say.table_sort: Sort by": "Sortuj według",
  "deps/extra/data_table/data_table.Say.table_sort_rank: {column}, sort {rank, number}": "{column}, klucz sortowania {rank, number}",
  "deps/extra/data_table/data_table.Say.table_unsorted: Default order": "Kolejność domyślna",
  "deps/extra/data_table/data_table.Say.table_yes: Yes": "Tak",
  "deps/extra/data_table/pagination.Say.pagination_next: Next page": "Następna strona",
  "deps/extra/data_table/pagination.Say.pagination_number: {page, number}": "{page, number}",
  "deps/extra/data_table/pagination.Say.pagination_page: Page {page, number}": "Strona {page, number}",
  "deps/extra/data_table/pagination.Say.pagination_pages: Pages": "Strony",
  "deps/extra/data_table/pagination.Say.pagination_previous: Previous page": "Poprzednia strona",
  "deps/extra/diff_view/diff_view.Say.added: Added": "Dodano",
  "deps/extra/diff_view/diff_view.Say.blank_line: Blank line": "Pusty wiersz",
  "deps/extra/diff_view/diff_view.Say.bold: Bold": "Pogrubienie",
  "deps/extra/diff_view/diff_view.Say.bullet: {level, plural, =1 {Bulleted item} other {Level # bulleted item}}": "{level, plural, =1 {Punkt listy} other {Punkt listy poziomu #}}",
  "deps/extra/diff_view/diff_view.Say.changed_count: {count, plural, =0 {No changes} one {# paragraph changed} other {# paragraphs changed}}": "{count, plural, =0 {Bez zmian} one {Zmieniono # akapit} few {Zmieniono # akapity} many {Zmieniono # akapitów} other {Zmieniono # akapitu}}",
  "deps/extra/diff_view/diff_view.Say.code: Code": "Kod",
  "deps/extra/diff_view/diff_view.Say.counts: {added, number} added, {removed, number} removed": "Dodano: {added, number}, usunięto: {removed, number}",
  "deps/extra/diff_view/diff_view.Say.deleted_file: Deleted": "Usunięty",
  "deps/extra/diff_view/diff_view.Say.file_count: {count, plural, one {# file} other {# files}}": "{count, plural, one {# plik} few {# pliki} many {# plików} other {# pliku}}",
  "deps/extra/diff_view/diff_view.Say.heading: {level, plural, =1 {Heading} other {Level # heading}}": "{level, plural, =1 {Nagłówek} other {Nagłówek poziomu #}}",
  "deps/extra/diff_view/diff_view.Say.inline_layout: Inline": "W jednej kolumnie",
  "deps/extra/diff_view/diff_view.Say.italic: Italic": "Kursywa",
  "deps/extra/diff_view/diff_view.Say.joined: Paragraphs joined": "Połączono akapity",
  "deps/extra/diff_view/diff_view.Say.kind_changed: {old_kind} changed to {new_kind}": "Było: {old_kind}, jest: {new_kind}",
  "deps/extra/diff_view/diff_view.Say.layout: Layout": "Układ",
  "deps/extra/diff_view/diff_view.Say.link: Link to {address}": "Link do {address}",
  "deps/extra/diff_view/diff_view.Say.mark_added: {mark} added": "Dodano: {mark}",
  "deps/extra/diff_view/diff_view.Say.mark_removed: {mark} removed": "Usunięto: {mark}",
  "deps/extra/diff_view/diff_view.Say.moved_away: Moved from here": "Przeniesiono stąd",
  "deps/extra/diff_view/diff_view.Say.moved_here: Moved to here": "Przeniesiono tutaj",
  "deps/extra/diff_view/diff_view.Say.new_file: New": "Nowy",
  "deps/extra/diff_view/diff_view.Say.no_changes: No changes": "Bez zmian",
  "deps/extra/diff_view/diff_view.Say.no_newline: No newline at the end": "Brak znaku nowego wiersza na końcu",
  "deps/extra/diff_view/diff_view.Say.not_a_patch: This text isn't a patch that can be shown.": "Tego tekstu nie da się pokazać jako listy zmian.",
  "deps/extra/diff_view/diff_view.Say.numbered: {level, plural, =1 {Numbered item} other {Level # numbered item}}": "{level, plural, =1 {Punkt numerowany} other {Punkt numerowany poziomu #}}",
  "deps/extra/diff_view/diff_view.Say.old_label: (was {label})": "(było: {label})",
  "deps/extra/diff_view/diff_view.Say.paragraph: Paragraph": "Akapit",
  "deps/extra/diff_view/diff_view.Say.paragraph_added: {kind} added": "Dodano: {kind}",
  "deps/extra/diff_view/diff_view.Say.paragraph_removed: {kind} removed": "Usunięto: {kind}",
  "deps/extra/diff_view/diff_view.Say.quote: Quote": "Cytat",
  "deps/extra/diff_view/diff_view.Say.removed: Removed": "Usunięta",
  "deps/extra/diff_view/diff_view.Say.side_by_side: Side by side": "Obok siebie",
  "deps/extra/diff_view/diff_view.Say.space_added: Space added": "Dodano odstęp",
  "deps/extra/diff_view/diff_view.Say.space_changed: Kind of space changed": "Zmieniono rodzaj odstępu",
  "deps/extra/diff_view/diff_view.Say.space_removed: Space removed": "Usunięto odstęp",
  "deps/extra/diff_view/diff_view.Say.split: Paragraph split": "Podzielono akapit",
  "deps/extra/diff_view/diff_view.Say.strikethrough: Strikethrough": "Przekreślenie",
  "deps/extra/diff_view/diff_view.Say.underline: Underline": "Podkreślenie",
  "deps/extra/diff_view/diff_view.Say.unfold: Show {count, number} unchanged lines": "Pokaż niezmienione wiersze ({count, number})",
  "deps/extra/diff_view/diff_view.Say.unfold_paragraphs: Show {count, number} unchanged paragraphs": "Pokaż niezmienione akapity ({count, number})",
  "deps/extra/diff_view/diff_view.Say.whole_text: Show the whole text": "Pokaż cały tekst",
  "document: Rescue Binder": "Segregator Ratownika",
  "site/src/account_screen.Say.ask_commander: It's shown beside what you confirm. To change it, ask a commander.": "Widać je przy tym, co potwierdzasz. Aby je zmienić, poproś dowódcę.",
  "site/src/account_screen.Say.change_name: Change name": "Zapisz",
  "site/src/account_screen.Say.change_password: Change password": "Zmień hasło",
  "site/src/account_screen.Say.current_password: Current password": "Obecne hasło",
  "site/src/account_screen.Say.heading: Your account": "Twoje konto",
  "site/src/account_screen.Say.name_changed: Your name has been changed.": "Zmieniono imię i nazwisko.",
  "site/src/account_screen.Say.name_hint: It's shown beside what you publish or confirm.": "Widać je przy tym, co publikujesz lub potwierdzasz.",
  "site/src/account_screen.Say.new_password: New password": "Nowe hasło",
  "site/src/account_screen.Say.password_changed: Your password has been changed.": "Hasło zostało zmienione.",
  "site/src/account_screen.Say.your_name: Your name": "Imię i nazwisko",
  "site/src/app.Say.go_home: Go to the binders": "Przejdź do segregatorów",
  "site/src/binder_forms.Say.add: Add": "Dodaj",
  "site/src/binder_forms.Say.add_heading: Add a binder": "Dodaj segregator",
  "site/src/binder_forms.Say.binder_name: Binder's name": "Nazwa segregatora",
  "site/src/binder_forms.Say.cancel: Cancel": "Anuluj",
  "site/src/binder_forms.Say.clears_findings: This clears the findings of the last inspection. Only choose a revision if every sheet has been checked against it.": "Korekta usunie usterki z ostatniej kontroli. Wybierz wydanie tylko wtedy, gdy porównano z nim każdą kartkę.",
  "site/src/binder_forms.Say.closes_list: The keeper has a list open, and may have swapped some of it. This closes that list. Only choose a revision if every sheet has been checked against it.": "Opiekun ma otwartą listę i mógł już wymienić część stron. Korekta zamknie tę listę. Wybierz wydanie tylko wtedy, gdy porównano z nim każdą kartkę.",
  "site/src/binder_forms.Say.correct_advice: The keeper's next list starts from this. If nobody is sure what's in the binder, choose No pages, and they'll get the whole handbook.": "Od tego stanu zacznie się następna lista opiekuna. Jeśli nie wiadomo, co jest w segregatorze, wybierz „Brak stron”, a opiekun dostanie całą instrukcję.",
  "site/src/binder_forms.Say.correct_heading: Correct the record": "Korekta ewidencji",
  "site/src/binder_forms.Say.edit_heading: Name and keeper": "Nazwa i opiekun",
  "site/src/binder_forms.Say.holds: What it holds now": "Obecna zawartość",
  "site/src/binder_forms.Say.keeper: Kept by": "Opiekun",
  "site/src/binder_forms.Say.name_hint: Such as Duty room, or Vehicle 2": "Na przykład Dyżurka albo Wóz 2",
  "site/src/binder_forms.Say.nobody: Nobody yet": "Jeszcze nikt",
  "site/src/binder_forms.Say.reason: Reason": "Powód",
  "site/src/binder_forms.Say.save: Save": "Zapisz",
  "site/src/binder_forms.Say.station: Station's name": "Nazwa stacji",
  "site/src/binder_menu.Say.correct: Correct its record": "Skoryguj ewidencję",
  "site/src/binder_menu.Say.edit_details: Change its name or keeper": "Zmień nazwę lub opiekuna",
  "site/src/binder_menu.Say.manage: Manage": "Zarządzaj",
  "site/src/binder_menu.Say.reinstate: Put it back in use": "Przywróć do użytku",
  "site/src/binder_menu.Say.retire: Retire it": "Wycofaj z użytku",
  "site/src/binder_records.Say.added: Added by {name}": "Dodał(a): {name}",
  "site/src/binder_records.Say.another_sheet: Has {code}, from revision {revision}": "Jest {code}, z wydania {revision}",
  "site/src/binder_records.Say.closed_list: This closed the open list, and counts as a correction.": "Kontrola zamknęła otwartą listę i jest korektą.",
  "site/src/binder_records.Say.corrected: Corrected by {name}: {reason}": "Korekta ({name}): {reason}",
  "site/src/binder_records.Say.heading: At revision {revision} it has {count, plural, one {# page} other {# pages}}": "W wydaniu {revision} ma {count, plural, one {# stronę} few {# strony} many {# stron} other {# strony}}",
  "site/src/binder_records.Say.how_to_check: Compare each code with the one at the foot of the sheet. Open a page to print it again.": "Porównaj każdy kod z kodem w stopce kartki. Otwórz stronę, aby wydrukować ją ponownie.",
  "site/src/binder_records.Say.inspected: Inspected by {name}: {count, plural, =0 {no findings} one {# finding} other {# findings}}": "Kontrola ({name}): {count, plural, =0 {bez usterek} one {# usterka} few {# usterki} many {# usterek} other {# usterki}}",
  "site/src/binder_records.Say.is_empty: This binder is recorded as having no pages yet.": "Według ewidencji ten segregator nie ma jeszcze żadnych stron.",
  "site/src/binder_records.Say.print: Print the contents": "Drukuj spis stron",
  "site/src/binder_records.Say.strays: Stray sheets": "Kartki spoza spisu",
  "site/src/binder_records.Say.swapped: Swap confirmed by {name}": "Wymianę potwierdził(a): {name}",
  "site/src/binder_records.Say.unusable: Unusable": "Niezdatna",
  "site/src/binder_screen.Say.contents: Contents": "Spis stron",
  "site/src/binder_screen.Say.inspect: Inspect it": "Skontroluj",
  "site/src/binder_screen.Say.is_retired: This binder is retired, so nobody is keeping it up to date.": "Ten segregator wycofano z użytku i nikt go nie aktualizuje.",
  "site/src/binder_screen.Say.kept_by: Keeper: {name}": "Opiekun: {name}",
  "site/src/binder_screen.Say.log: Log": "Dziennik",
  "site/src/binder_screen.Say.no_keeper: No keeper": "Brak opiekuna",
  "site/src/binder_screen.Say.pages: Pages to swap": "Strony do wymiany",
  "site/src/binder_table.Say.all: All binders": "Wszystkie segregatory",
  "site/src/binder_table.Say.binders: Binders": "Segregatory",
  "site/src/binder_table.Say.due: Due for inspection": "Do kontroli",
  "site/src/binder_table.Say.either: Need repair, or due": "Do naprawy lub kontroli",
  "site/src/binder_table.Say.holds: Holds": "Zawiera",
  "site/src/binder_table.Say.inspected: Last inspection": "Ostatnia kontrola",
  "site/src/binder_table.Say.keeper: Keeper": "Opiekun",
  "site/src/binder_table.Say.repair: Need repair": "Do naprawy",
  "site/src/binder_table.Say.show: Show": "Pokaż",
  "site/src/binder_table.Say.station: Station": "Stacja",
  "site/src/binder_table.Say.status: Status": "Stan",
  "site/src/binder_table.Say.to_swap: Pages to swap": "Do wymiany",
  "site/src/binders_screen.Say.add: Add a binder": "Dodaj segregator",
  "site/src/binders_screen.Say.latest: Latest revision": "Najnowsze wydanie",
  "site/src/binders_screen.Say.most_missed: Most revisions missed": "Najwięcej zaległych wydań",
  "site/src/binders_screen.Say.no_binders: Add each station's binders here, and choose who keeps them.": "Dodaj tu segregatory każdej stacji i wyznacz ich opiekunów.",
  "site/src/binders_screen.Say.none_of_yours: You don't keep a binder yet. The commander can give you one.": "Nie masz jeszcze segregatora. Może Ci go przydzielić dowódca.",
  "site/src/binders_screen.Say.nothing_published: Nothing has been published yet.": "Niczego jeszcze nie opublikowano.",
  "site/src/binders_screen.Say.retired: Retired binders: {count}": "Wycofane segregatory: {count}",
  "site/src/binders_screen.Say.share: {count} of {total}": "{count} z {total}",
  "site/src/binders_screen.Say.to_print: Pages to print": "Stron do druku",
  "site/src/binders_screen.Say.up_to_date: Binders up to date": "Aktualne segregatory",
  "site/src/binders_screen.Say.waiting: Pages to swap: {pages}": "Kartki: {pages}",
  "site/src/binders_screen.Say.write_first: Write the first pages": "Napisz pierwsze strony",
  "site/src/binders_screen.Say.yours: Your binders": "Twoje segregatory",
  "site/src/changes.Say.removed_text: The text that's removed": "Usuwana treść",
  "site/src/draft_layout.Say.added: New": "Nowa",
  "site/src/draft_layout.Say.changed: Changed": "Zmieniona",
  "site/src/draft_layout.Say.draft: Draft": "Projekt",
  "site/src/draft_layout.Say.new_page: New page": "Nowa strona",
  "site/src/draft_layout.Say.review: Review and publish": "Przejrzyj i opublikuj",
  "site/src/draft_layout.Say.unpublished: {count, plural, =0 {No unpublished changes} one {# unpublished change} other {# unpublished changes}}": "{count, plural, =0 {Brak nieopublikowanych zmian} one {# nieopublikowana zmiana} few {# nieopublikowane zmiany} many {# nieopublikowanych zmian} other {# nieopublikowanej zmiany}}",
  "site/src/draft_screens.Say.choose: Choose a page to edit, or add a new one.": "Wybierz stronę do edycji albo dodaj nową.",
  "site/src/draft_screens.Say.difference: Changes since the last revision": "Zmiany od ostatniego wydania",
  "site/src/draft_screens.Say.insert_after: Insert a page after": "Wstaw stronę za tą",
  "site/src/draft_screens.Say.is_missing: The draft has no page with this number.": "W projekcie nie ma strony o tym numerze.",
  "site/src/draft_screens.Say.is_private: Keepers see nothing of the draft until you publish it.": "Opiekunowie nie widzą projektu, dopóki go nie opublikujesz.",
  "site/src/draft_screens.Say.is_removed: This page will come out of every binder with the next revision.": "Z następnym wydaniem ta strona zostanie wyjęta ze wszystkich segregatorów.",
  "site/src/draft_screens.Say.numbering: A page that goes between two others gets a number such as 12A, so the rest stay put.": "Strona wstawiona między dwie inne dostaje numer taki jak 12A, więc pozostałe zachowują swoje.",
  "site/src/draft_screens.Say.page: Page {number}": "Strona {number}",
  "site/src/draft_screens.Say.put_back: Put it back": "Przywróć",
  "site/src/draft_screens.Say.remove: Remove": "Usuń",
  "site/src/draft_screens.Say.remove_it: Remove it": "Usuń stronę",
  "site/src/draft_screens.Say.remove_question: Remove page {number} from the draft?": "Usunąć stronę {number} z projektu?",
  "site/src/draft_screens.Say.undo: Undo changes": "Cofnij zmiany",
  "site/src/draft_screens.Say.undo_question: Put page {number} back as it was published?": "Przywrócić opublikowaną treść strony {number}?",
  "site/src/draft_screens.Say.unpublished_is_lost: Any of its text that hasn't been published will be lost.": "Jej nieopublikowana treść zostanie utracona.",
  "site/src/handbook_layout.Say.handbook: Handbook": "Instrukcja",
  "site/src/handbook_layout.Say.is_old: This isn't the latest revision.": "To nie jest najnowsze wydanie.",
  "site/src/handbook_layout.Say.no_match: No page has those words.": "Żadna strona nie zawiera tych słów.",
  "site/src/handbook_layout.Say.none_yet: Nothing has been published yet.": "Niczego jeszcze nie opublikowano.",
  "site/src/handbook_layout.Say.read_latest: Read the latest": "Otwórz najnowsze",
  "site/src/handbook_layout.Say.search: Search the pages": "Szukaj w instrukcji",
  "site/src/handbook_layout.Say.summary: Revision {revision}, {count, plural, one {# page} other {# pages}}": "Wydanie {revision}, {count, plural, one {# strona} few {# strony} many {# stron} other {# strony}}",
  "site/src/handbook_screens.Say.changed_in: Its history:": "Historia strony:",
  "site/src/handbook_screens.Say.choose: Choose a page to read or print.": "Wybierz stronę, aby ją przeczytać lub wydrukować.",
  "site/src/handbook_screens.Say.is_outdated: This page has been changed or removed since. Don't act on it.": "Tę stronę później zmieniono lub usunięto. Nie stosuj jej.",
  "site/src/handbook_screens.Say.print: Print": "Drukuj",
  "site/src/handbook_screens.Say.replace: Replace them": "Zastąp",
  "site/src/handbook_screens.Say.restore: Restore in the draft": "Przywróć w projekcie",
  "site/src/handbook_screens.Say.restore_question: Replace the unpublished changes to page {number}?": "Zastąpić nieopublikowane zmiany na stronie {number}?",
  "site/src/handbook_screens.Say.revision: Revision {number}": "Wydanie {number}",
  "site/src/inspection_rows.Say.add: Add the sheet": "Dodaj kartkę",
  "site/src/inspection_rows.Say.agrees: That's the recorded sheet, so it's no finding.": "To kartka zgodna z ewidencją, więc nie jest to usterka.",
  "site/src/inspection_rows.Say.another_sheet: Another sheet": "Inna kartka",
  "site/src/inspection_rows.Say.as_recorded: As recorded": "Zgodna z ewidencją",
  "site/src/inspection_rows.Say.code: Check code on page {number}": "Kod kontrolny na stronie {number}",
  "site/src/inspection_rows.Say.code_hint: Check code": "Kod kontrolny",
  "site/src/inspection_rows.Say.is_listed: Page {number} is listed above. Mark it there.": "Strona {number} jest w spisie powyżej. Oznacz ją tam.",
  "site/src/inspection_rows.Say.known_code: That's “{title}” as published in revision {revision}.": "To „{title}” w brzmieniu z wydania {revision}.",
  "site/src/inspection_rows.Say.missing: Missing": "Brak kartki",
  "site/src/inspection_rows.Say.never_published: No page {number} has ever been published. Take that sheet out.": "Strony {number} nigdy nie opublikowano. Wyjmij tę kartkę.",
  "site/src/inspection_rows.Say.rightly_missing: The recorded revision has no such page, so that's no finding.": "W wydaniu z ewidencji nie ma tej strony, więc nie jest to usterka.",
  "site/src/inspection_rows.Say.stray: Stray sheet": "Kartka spoza spisu",
  "site/src/inspection_rows.Say.stray_number: Number of a sheet that isn't listed": "Numer kartki spoza spisu",
  "site/src/inspection_rows.Say.type_code: Type the six characters at the foot of the sheet, from 0 to 9 and A to F.": "Wpisz sześć znaków ze stopki kartki, od 0 do 9 i od A do F.",
  "site/src/inspection_rows.Say.unknown_code: That code doesn't identify one published wording, so the sheet counts as unusable.": "Ten kod nie wskazuje jednego opublikowanego brzmienia, więc kartka jest uznana za niezdatną.",
  "site/src/inspection_rows.Say.unusable: Unusable: damaged, or several": "Niezdatna: zniszczona lub jest ich kilka",
  "site/src/inspection_screen.Say.advice: Compare the binder with revision {revision}, by the code at the foot of each sheet. Mark only what differs, and add any sheet that isn't listed.": "Porównaj segregator z wydaniem {revision} według kodu w stopce każdej kartki. Oznacz tylko różnice i dodaj kartki spoza spisu.",
  "site/src/inspection_screen.Say.back: ← Back to the binder": "← Wróć do segregatora",
  "site/src/inspection_screen.Say.closes_list: This binder has a list open, and some of it may have been swapped. Saving closes that list, and counts as a correction. Check every sheet, including those that the list puts in.": "Ten segregator ma otwartą listę i część stron mogła już zostać wymieniona. Zapisanie kontroli zamknie tę listę i będzie korektą. Sprawdź każdą kartkę, także te, które lista każe włożyć.",
  "site/src/inspection_screen.Say.count: {count, plural, =0 {No findings} one {# finding} other {# findings}}": "{count, plural, =0 {Bez usterek} one {# usterka} few {# usterki} many {# usterek} other {# usterki}}",
  "site/src/inspection_screen.Say.drop_them: Yes, start again": "Tak, zacznij od nowa",
  "site/src/inspection_screen.Say.heading: Inspection": "Kontrola",
  "site/src/inspection_screen.Say.list_is_open: You can't save an inspection while this binder has a list open. Finish the list or put it away, or ask a commander to inspect the binder.": "Nie możesz zapisać kontroli, dopóki ten segregator ma otwartą listę. Dokończ ją lub odłóż albo poproś dowódcę o kontrolę.",
  "site/src/inspection_screen.Say.overtaken: This binder's record or its list has changed since this inspection began, so it can't be saved.": "Od rozpoczęcia tej kontroli zmieniła się ewidencja segregatora lub jego lista, więc nie można jej zapisać.",
  "site/src/inspection_screen.Say.restart_question: Drop these entries, and start from the present findings?": "Odrzucić te wpisy i zacząć od obecnie zapisanych usterek?",
  "site/src/inspection_screen.Say.save: Save the inspection": "Zapisz kontrolę",
  "site/src/inspection_screen.Say.save_detail: This records {count, plural, =0 {no findings} one {# finding} other {# findings}} under your name, in place of any earlier ones.": "Wynik ({count, plural, =0 {bez usterek} one {# usterka} few {# usterki} many {# usterek} other {# usterki}}) zostanie zapisany z Twoim nazwiskiem i zastąpi wcześniejszy.",
  "site/src/inspection_screen.Say.save_question: Have you been through the whole binder?": "Czy sprawdzono cały segregator?",
  "site/src/inspection_screen.Say.saved: The inspection is saved.": "Kontrola została zapisana.",
  "site/src/inspection_screen.Say.start_again: Start again": "Zacznij od nowa",
  "site/src/instructions.Say.any_sheet: Take out any sheet numbered {number}, if there is one.": "Wyjmij każdą kartkę z numerem {number}, jeśli taka jest.",
  "site/src/instructions.Say.done: Done": "Gotowe",
  "site/src/instructions.Say.every_sheet: Take out every sheet numbered {number}.": "Wyjmij wszystkie kartki z numerem {number}.",
  "site/src/instructions.Say.from_finding: Found at inspection": "Wynik kontroli",
  "site/src/instructions.Say.new_first_sheet: Put in the sheet with code {code}, at the front.": "Włóż kartkę z kodem {code} na sam początek.",
  "site/src/instructions.Say.new_sheet: Put in the sheet with code {code}, after page {previous}.": "Włóż kartkę z kodem {code} za stroną {previous}.",
  "site/src/instructions.Say.old_sheet: Take out the sheet with code {code}.": "Wyjmij kartkę z kodem {code}.",
  "site/src/instructions.Say.page_done: Page {number} done": "Strona {number} gotowa",
  "site/src/instructions.Say.put_in: Put in": "Włóż",
  "site/src/instructions.Say.replace: Replace": "Wymień",
  "site/src/instructions.Say.show_text: Its text": "Jej treść",
  "site/src/instructions.Say.take_out: Take out": "Wyjmij",
  "site/src/lag.Say.behind: {count, plural, one {# revision behind} other {# revisions behind}}": "{count, plural, one {# zaległe wydanie} few {# zaległe wydania} many {# zaległych wydań} other {# zaległego wydania}}",
  "site/src/lag.Say.empty: No pages": "Brak stron",
  "site/src/lag.Say.last_inspection: Last inspection:": "Ostatnia kontrola:",
  "site/src/lag.Say.needs_repair: Needs repair: {count, plural, one {# finding} other {# findings}}": "Wymaga naprawy: {count, plural, one {# usterka} few {# usterki} many {# usterek} other {# usterki}}",
  "site/src/lag.Say.not_yet: Never": "Nigdy",
  "site/src/lag.Say.since: since {date}": "od {date}",
  "site/src/lag.Say.swapping: Swapping to revision {to}: {done} of {total} done": "Wymiana do wydania {to}: {done} z {total}",
  "site/src/lag.Say.to_swap: {taken} out, {put} in": "{taken} do wyjęcia, {put} do włożenia",
  "site/src/lag.Say.up_to_date: Up to date": "Aktualny",
  "site/src/layout.Say.app_name: Rescue Binder": "Segregator Ratownika",
  "site/src/layout.Say.handbook: Handbook": "Instrukcja",
  "site/src/layout.Say.people: People": "Osoby",
  "site/src/layout.Say.purpose: The right pages in every binder, at every station.": "Właściwe strony w każdym segregatorze, na każdej stacji.",
  "site/src/layout.Say.revisions: Revisions": "Wydania",
  "site/src/layout.Say.sign_in_again: Sign in again": "Zaloguj się ponownie",
  "site/src/layout.Say.sign_out: Sign out": "Wyloguj się",
  "site/src/layout.Say.your_account: Your account": "Twoje konto",
  "site/src/page_forms.Say.add: Add to the draft": "Dodaj do projektu",
  "site/src/page_forms.Say.added: Added as page {number}.": "Dodano jako stronę {number}.",
  "site/src/page_forms.Say.after: After page {number}, {title}": "Za stroną {number}, {title}",
  "site/src/page_forms.Say.at_front: At the front": "Na początku",
  "site/src/page_forms.Say.body: Text": "Treść",
  "site/src/page_forms.Say.by_number: Where its number belongs": "Tam, gdzie wskazuje numer",
  "site/src/page_forms.Say.choose_place: Choose a place": "Wybierz miejsce",
  "site/src/page_forms.Say.lines_used: Lines used: {used} of {limit}": "Zajęte wiersze: {used} z {limit}",
  "site/src/page_forms.Say.number: Number": "Numer",
  "site/src/page_forms.Say.number_hint: Optional, such as 12 or 12A. If it's empty, the page is numbered by its place.": "Opcjonalny, np. 12 lub 12A. Jeśli pole jest puste, strona dostanie numer według miejsca.",
  "site/src/page_forms.Say.place: Place": "Miejsce",
  "site/src/page_forms.Say.place_gone: The place for this page is gone. Choose another, or type a number.": "Miejsca wybranego dla tej strony już nie ma. Wybierz inne albo wpisz numer.",
  "site/src/page_forms.Say.place_unknown: The place for this page isn't known. Choose one, or type a number.": "Nie wiadomo, gdzie ma trafić ta strona. Wybierz miejsce albo wpisz numer.",
  "site/src/page_forms.Say.save: Save to the draft": "Zapisz w projekcie",
  "site/src/page_forms.Say.saved: Page {number} is saved in the draft.": "Stronę {number} zapisano w projekcie.",
  "site/src/page_forms.Say.small_type: This page will print in smaller type: {size} points.": "Ta strona zostanie wydrukowana mniejszą czcionką: {size} pkt.",
  "site/src/page_forms.Say.title: Title": "Tytuł",
  "site/src/page_forms.Say.wont_fit: This won't fit on one sheet. Shorten it, or put the rest on a new page.": "To nie zmieści się na jednej kartce. Skróć treść albo przenieś resztę na nową stronę.",
  "site/src/page_views.Say.all_pages: ← All pages": "← Wszystkie strony",
  "site/src/page_views.Say.check_code: Check code {code}": "Kod kontrolny {code}",
  "site/src/page_views.Say.handbook: Mine rescue handbook": "Instrukcja ratownictwa górniczego",
  "site/src/people_screen.Say.cancel: Cancel": "Anuluj",
  "site/src/people_screen.Say.change: Change {email}": "Zmień konto {email}",
  "site/src/people_screen.Say.commander: Commander": "Dowódca",
  "site/src/people_screen.Say.disable: Disable, and take away their binders": "Zablokuj i odbierz segregatory",
  "site/src/people_screen.Say.disable_question: Disable {name}?": "{name}: zablokować konto?",
  "site/src/people_screen.Say.disabled: Disabled": "Zablokowano",
  "site/src/people_screen.Say.enable: Enable": "Odblokuj",
  "site/src/people_screen.Say.go_on: Withdraw and go on": "Wycofaj i kontynuuj",
  "site/src/people_screen.Say.invite: Invite": "Zaproś",
  "site/src/people_screen.Say.invite_heading: Invite someone": "Zaproś osobę",
  "site/src/people_screen.Say.invited: Invited": "Zaproszono",
  "site/src/people_screen.Say.keeper: Keeper": "Opiekun",
  "site/src/people_screen.Say.keeper_question: Make {name} a keeper?": "{name}: mianować opiekunem?",
  "site/src/people_screen.Say.make_commander: Make a commander": "Mianuj dowódcą",
  "site/src/people_screen.Say.make_keeper: Make a keeper": "Mianuj opiekunem",
  "site/src/people_screen.Say.new_name: New name": "Nowe imię i nazwisko",
  "site/src/people_screen.Say.rename: Change the name": "Zmień imię i nazwisko",
  "site/src/people_screen.Say.save: Save": "Zapisz",
  "site/src/people_screen.Say.their_email: Their email": "Adres e-mail",
  "site/src/people_screen.Say.their_name: Their name": "Imię i nazwisko",
  "site/src/people_screen.Say.their_role: Their role": "Rola",
  "site/src/people_screen.Say.warning: A commander can demote or disable any other, including you.": "Dowódca może odebrać rolę lub zablokować konto każdemu innemu dowódcy, także Tobie.",
  "site/src/people_screen.Say.withdraw: Withdraw the invitation": "Wycofaj zaproszenie",
  "site/src/people_screen.Say.withdraws: {count, plural, one {This withdraws an invitation that they sent} other {This withdraws # invitations that they sent}}: {people}.": "Spowoduje to wycofanie {count, plural, one {zaproszenia wysłanego} few {# zaproszeń wysłanych} many {# zaproszeń wysłanych} other {# zaproszenia wysłanego}} przez tę osobę: {people}.",
  "site/src/reset_screens.Say.back: Back": "Wróć",
  "site/src/reset_screens.Say.choose: Choose a password": "Ustaw hasło",
  "site/src/reset_screens.Say.email: Email": "E-mail",
  "site/src/reset_screens.Say.forgot: Forgot your password?": "Nie pamiętasz hasła?",
  "site/src/reset_screens.Say.is_set: Your password has been set.": "Hasło zostało ustawione.",
  "site/src/reset_screens.Say.new_link: Get a new link": "Poproś o nowy link",
  "site/src/reset_screens.Say.password: Password": "Hasło",
  "site/src/reset_screens.Say.send: Send a link": "Wyślij link",
  "site/src/reset_screens.Say.sent: If that address has an account, a link is on its way. We send at most one every ten minutes. If your invitation has expired, ask to be invited again.": "Jeśli ten adres ma konto, link jest już w drodze. Wysyłamy najwyżej jeden na dziesięć minut. Jeśli Twoje zaproszenie wygasło, poproś o nowe.",
  "site/src/reset_screens.Say.set: Set password": "Zapisz hasło",
  "site/src/reset_screens.Say.sign_in: Sign in with it": "Zaloguj się nowym hasłem",
  "site/src/review_screen.Say.heading: Review revision {revision}": "Przegląd wydania {revision}",
  "site/src/review_screen.Say.is_final: Once it's published, keepers can see it and it can't be changed.": "Po publikacji zobaczą je opiekunowie i nie będzie można go zmienić.",
  "site/src/review_screen.Say.note: Note for the keepers": "Informacja dla opiekunów",
  "site/src/review_screen.Say.note_hint: What has changed, and why": "Co się zmieniło i dlaczego",
  "site/src/review_screen.Say.nothing: Nothing has changed since the last revision.": "Od ostatniego wydania nic się nie zmieniło.",
  "site/src/review_screen.Say.publish: Publish revision {revision}": "Opublikuj wydanie {revision}",
  "site/src/review_screen.Say.published: Revision {revision} is published.": "Opublikowano wydanie {revision}.",
  "site/src/revision_screens.Say.more_pages: and {count} more": "i jeszcze {count}",
  "site/src/revision_screens.Say.read_it: Read this revision": "Czytaj to wydanie",
  "site/src/sign_in.Say.as_visitor: Continue as a visitor": "Kontynuuj bez logowania",
  "site/src/sign_in.Say.no_account: If you have no account, ask your commander to invite you.": "Jeśli nie masz konta, poproś dowódcę o zaproszenie.",
  "site/src/sign_in.Say.session_ended: Your session has ended.": "Twoja sesja wygasła.",
  "site/src/sign_in.Say.sign_in: Sign in": "Zaloguj się",
  "site/src/swap_list_view.Say.afterwards: Afterwards the binder has {count, plural, one {# page} other {# pages}}.": "Po wymianie segregator ma {count, plural, one {# stronę} few {# strony} many {# stron} other {# strony}}.",
  "site/src/swap_list_view.Say.confirm: Confirm revision {to}": "Potwierdź wydanie {to}",
  "site/src/swap_list_view.Say.confirm_question: Is this binder now at revision {to}?": "Czy ten segregator zawiera teraz wydanie {to}?",
  "site/src/swap_list_view.Say.empty_it: If the binder has any pages in it, take them all out first.": "Jeśli w segregatorze są jakieś strony, najpierw wyjmij wszystkie.",
  "site/src/swap_list_view.Say.first_heading: From an empty binder to revision {to}": "Od pustego segregatora do wydania {to}",
  "site/src/swap_list_view.Say.going_in: {count, plural, =0 {Nothing to put in} one {# page to put in} other {# pages to put in}}": "{count, plural, =0 {Nic do włożenia} one {# strona do włożenia} few {# strony do włożenia} many {# stron do włożenia} other {# strony do włożenia}}",
  "site/src/swap_list_view.Say.going_out: {count, plural, =0 {Nothing to take out} one {# page to take out} other {# pages to take out}}": "{count, plural, =0 {Nic do wyjęcia} one {# strona do wyjęcia} few {# strony do wyjęcia} many {# stron do wyjęcia} other {# strony do wyjęcia}}",
  "site/src/swap_list_view.Say.heading: From revision {from} to revision {to}": "Z wydania {from} do wydania {to}",
  "site/src/swap_list_view.Say.is_preview: This is a preview. The keeper's own list is fixed when they open it.": "To podgląd. Lista opiekuna zostanie ustalona, gdy ją otworzy.",
  "site/src/swap_list_view.Say.is_started: This list has been started, so it can't be put away. Finish it, or ask a commander for a correction.": "Ta lista została rozpoczęta, więc nie można jej odłożyć. Dokończ ją albo poproś dowódcę o korektę.",
  "site/src/swap_list_view.Say.nothing_to_swap: The changes cancel out, so there are no pages to swap. It only needs confirming.": "Zmiany wzajemnie się znoszą, więc nie ma stron do wymiany. Wystarczy potwierdzić.",
  "site/src/swap_list_view.Say.overtaken: Revision {latest} has been published too. Finish this list, which records revision {to}, and you'll get another.": "Opublikowano już także wydanie {latest}. Dokończ tę listę, która zapisze wydanie {to}, a dostaniesz następną.",
  "site/src/swap_list_view.Say.print: Print the list and new pages": "Drukuj listę i nowe strony",
  "site/src/swap_list_view.Say.printed_preview: This is only a preview. No page may be moved until the keeper has opened a list. That list is the one to follow.": "To tylko podgląd. Nie wolno wyjmować ani wkładać żadnej strony, dopóki opiekun nie otworzy listy. Należy postępować według tamtej listy.",
  "site/src/swap_list_view.Say.progress: {done} of {total} done": "Gotowe: {done} z {total}",
  "site/src/swap_list_view.Say.put_away: Put this list away": "Odłóż tę listę",
  "site/src/swap_list_view.Say.put_away_detail: If you've moved any page, finish this list instead, or the next one will be wrong. Throw away any pages that you printed for it.": "Jeśli choć jedną stronę wyjęto lub włożono, dokończ tę listę, bo następna będzie błędna. Wyrzuć strony wydrukowane do tej listy.",
  "site/src/swap_list_view.Say.put_away_question: Is the binder just as it was?": "Czy segregator jest nienaruszony?",
  "site/src/swap_list_view.Say.record_it: Yes, record it": "Tak, zapisz",
  "site/src/swap_list_view.Say.recorded: The binder is recorded at revision {to}.": "Zapisano, że segregator zawiera wydanie {to}.",
  "site/src/swap_list_view.Say.repair_heading: Repair at revision {to}": "Naprawa w wydaniu {to}",
  "site/src/swap_list_view.Say.unticked: {count, plural, =0 {This is recorded under your name.} one {# page isn't ticked. Confirm only if you've swapped it too.} other {# pages aren't ticked. Confirm only if you've swapped them too.}}": "{count, plural, =0 {Zostanie to zapisane z Twoim nazwiskiem.} one {Nie odhaczono # strony. Potwierdź tylko wtedy, gdy ją też wymieniono.} few {Nie odhaczono # stron. Potwierdź tylko wtedy, gdy je też wymieniono.} many {Nie odhaczono # stron. Potwierdź tylko wtedy, gdy je też wymieniono.} other {Nie odhaczono # strony. Potwierdź tylko wtedy, gdy je też wymieniono.}}",
  "site/src/swap_list_view.Say.untouched: Yes, I've moved nothing": "Tak, jest nienaruszony",
  "site/src/swap_start.Say.heading: One list brings this binder to revision {latest}": "Jedna lista zaktualizuje ten segregator do wydania {latest}",
  "site/src/swap_start.Say.missed: What it has missed": "Zaległe wydania",
  "site/src/swap_start.Say.only_repair: Or just repair it, and leave the missed revisions for later.": "Możesz też tylko go naprawić, a zaległe wydania zostawić na później.",
  "site/src/swap_start.Say.open: Open the list": "Otwórz listę",
  "site/src/swap_start.Say.repair_heading: One list repairs this binder": "Jedna lista naprawi ten segregator",
  "site/src/swap_start.Say.stays: Once you open the list, it stays the same until you confirm it, even on another device.": "Otwarta lista nie zmieni się aż do potwierdzenia, nawet na innym urządzeniu.",
  "site/src/swap_start.Say.stop_at: Stop at revision {number}": "Tylko do wydania {number}",
  "site/src/swap_start.Say.totals: You'll take out {taken, plural, one {# page} other {# pages}} and put in {put, plural, one {# page} other {# pages}}.": "Trzeba wyjąć {taken, plural, one {# stronę} few {# strony} many {# stron} other {# strony}} i włożyć {put, plural, one {# stronę} few {# strony} many {# stron} other {# strony}}.",
  "site/src/swap_start.Say.up_to_date: There's nothing to swap.": "Nie ma nic do wymiany.",
  "text: (what you haven't saved will be lost)": "(niezapisane zmiany zostaną utracone)",
  "text: A binder that's retired, or has no pages, can't be inspected.": "Nie można skontrolować segregatora, który wycofano z użytku lub który nie ma stron.",
  "text: A change made by the previous account may or may not have been saved.": "Nie wiadomo, czy zapisano zmianę z poprzedniego konta.",
  "text: A change wasn't kept, because its item has been closed, replaced or removed.": "Nie zachowano zmiany, bo jej element zamknięto, zastąpiono lub usunięto.",
  "text: A list is already open for this binder.": "Ten segregator ma już otwartą listę.",
  "text: A page number can only be entered once.": "Każdy numer strony można wpisać tylko raz.",
  "text: A password has to be 1 to 4,096 bytes.": "Hasło musi mieć od 1 do 4096 bajtów.",
  "text: A row": "Wiersz",
  "text: A service that this site needs isn't available. Please try again.": "Potrzebna usługa jest niedostępna. Spróbuj ponownie.",
  "text: Another tab is sending this.": "Inna karta właśnie to wysyła.",
  "text: Cancel": "Anuluj",
  "text: Choose one of the options.": "Wybierz jedną z opcji.",
  "text: Continue here": "Kontynuuj tutaj",
  "text: Discard": "Odrzuć",
  "text: Discard all of your changes, including the ones that you've just made?": "Odrzucić wszystkie zmiany, także te wprowadzone przed chwilą?",
  "text: Discard them all": "Odrzuć wszystkie",
  "text: Dismiss": "Zamknij",
  "text: Done": "Gotowe",
  "text: Enter a name of up to 100 characters.": "Wpisz imię i nazwisko (do 100 znaków).",
  "text: Enter a name of up to 60 characters.": "Wpisz nazwę (do 60 znaków).",
  "text: Enter a note of up to 300 characters.": "Wpisz opis (do 300 znaków).",
  "text: Enter a number such as 12 or 12A: from 1 to 9999 with no leading zero, and at most one letter from A to Z, other than I or O.": "Wpisz numer taki jak 12 lub 12A: od 1 do 9999, bez zera na początku, i najwyżej jedną literę od A do Z, oprócz I oraz O.",
  "text: Enter a title and some text.": "Wpisz tytuł i treść.",
  "text: Enter a title of up to 80 characters.": "Wpisz tytuł (do 80 znaków).",
  "text: Enter a whole number.": "Wpisz liczbę całkowitą.",
  "text: Enter text that fits on one sheet. If there's more, put the rest on a new page.": "Wpisz treść, która zmieści się na jednej kartce. Resztę przenieś na nową stronę.",
  "text: It was saved": "Zostało zapisane",
  "text: It wasn't saved": "Nie zostało zapisane",
  "text: It will keep trying.": "Próby będą ponawiane.",
  "text: Keep mine": "Zachowaj moją wersję",
  "text: Keep them": "Zachowaj",
  "text: No page {number} has ever been published. Take that sheet out.": "Strony {number} nigdy nie opublikowano. Wyjmij tę kartkę.",
  "text: Nothing has changed since the last revision.": "Od ostatniego wydania nic się nie zmieniło.",
  "text: Notifications": "Powiadomienia",
  "text: OK": "OK",
  "text: Only a binder's keeper can swap its pages.": "Strony może wymieniać tylko opiekun segregatora.",
  "text: Only a commander can save an inspection while a list is open.": "Gdy lista jest otwarta, kontrolę może zapisać tylko dowódca.",
  "text: Page {number} differs from the published one only by characters that can't be seen. Undo its changes, and then publish.": "Strona {number} różni się od opublikowanej tylko niewidocznymi znakami. Cofnij jej zmiany, a potem opublikuj.",
  "text: Page {number} has been published before, so its number can't go to another page. Choose another number, or restore that page from a revision that has it.": "Strona {number} była już opublikowana, więc jej numeru nie można nadać innej. Wybierz inny numer albo przywróć tę stronę z wydania, które ją zawiera.",
  "text: Page {number} is already “{title}”. Choose another number.": "Numer {number} ma już strona „{title}”. Wybierz inny numer.",
  "text: Part of it may have been done, so please check.": "Część mogła zostać wykonana, więc to sprawdź.",
  "text: Part of this form may not have loaded. Continue anyway?": "Część formularza mogła się nie wczytać. Kontynuować?",
  "text: Please sign in.": "Zaloguj się.",
  "text: Reload": "Odśwież",
  "text: See it": "Zobacz",
  "text: Sign in again first.": "Najpierw zaloguj się ponownie.",
  "text: Signing out. Please keep this page open while your changes are sent.": "Trwa wylogowywanie. Nie zamykaj karty, dopóki zmiany nie zostaną wysłane.",
  "text: Some changes haven't been saved. Sign out anyway?": "Niektórych zmian nie zapisano. Wylogować mimo to?",
  "text: Some of what you typed was missed while the form was busy. Please check the form before you send it.": "Formularz był zajęty i pominął część wpisanego tekstu. Sprawdź go przed wysłaniem.",
  "text: Something that you sent earlier may not have been saved.": "Coś, co wysłano wcześniej, mogło nie zostać zapisane.",
  "text: Something that you sent earlier wasn't saved.": "Coś, co wysłano wcześniej, nie zostało zapisane.",
  "text: Something wasn't saved, because you were being signed in or out. Please try again.": "Czegoś nie zapisano, bo trwało logowanie lub wylogowywanie. Spróbuj ponownie.",
  "text: Something went wrong.": "Coś poszło nie tak.",
  "text: That account has been disabled.": "To konto zostało zablokowane.",
  "text: That account needs a code to sign in, and this page can't take one.": "To konto wymaga kodu logowania, którego nie można tu podać.",
  "text: That changed just as you pressed it, so nothing was done. Please check it and press again.": "Dane zmieniły się w chwili kliknięcia, więc nic nie zrobiono. Sprawdź je i kliknij ponownie.",
  "text: That could be two numbers. Write {whole} or {decimal}.": "Ten zapis jest niejednoznaczny. Wpisz {whole} albo {decimal}.",
  "text: That didn't get through, and wasn't saved. Please try again.": "Zmiana nie dotarła i nie została zapisana. Spróbuj ponownie.",
  "text: That didn't go through, because this has changed since you saw it. Please check it and try again.": "Nie wykonano, bo dane zmieniły się od ich wyświetlenia. Sprawdź je i spróbuj ponownie.",
  "text: That email address already has an account. If it's yours, sign in.": "Ten adres e-mail ma już konto. Jeśli jest Twoje, zaloguj się.",
  "text: That isn't a valid email address.": "To nie jest poprawny adres e-mail.",
  "text: That isn't a valid name or email address.": "To nie jest poprawna nazwa ani adres e-mail.",
  "text: That isn't one of your binders.": "To nie jest Twój segregator.",
  "text: That isn't your current password.": "To nie jest Twoje obecne hasło.",
  "text: That isn't your password.": "To nie jest Twoje hasło.",
  "text: That list has been confirmed or closed since you saw it. Nothing was changed.": "Tę listę w międzyczasie potwierdzono lub zamknięto. Niczego nie zmieniono.",
  "text: That name or email address already has an account.": "Ta nazwa lub ten adres e-mail ma już konto.",
  "text: That name or email address already has an account. If it's yours, sign in.": "Ta nazwa lub ten adres e-mail ma już konto. Jeśli jest Twoje, zaloguj się.",
  "text: That page has been removed from the draft.": "Tę stronę usunięto z projektu.",
  "text: That page isn't on the list.": "Tej strony nie ma na liście.",
  "text: That password is too common.": "To hasło jest zbyt popularne.",
  "text: That person's account has been closed.": "Konto tej osoby zostało zamknięte.",
  "text: That revision doesn't have this page.": "W tym wydaniu nie ma tej strony.",
  "text: That revision hasn't been published.": "Takiego wydania nie opublikowano.",
  "text: That station already has a binder with this name.": "Ta stacja ma już segregator o tej nazwie.",
  "text: That was saved, but the server's reply was lost. Please reload the page.": "Zapisano, ale odpowiedź serwera nie dotarła. Odśwież widok.",
  "text: That was saved, but this page couldn't be brought up to date. {reason}": "Zapisano, ale nie udało się odświeżyć widoku. {reason}",
  "text: That was saved, but this page is out of date. Please reload it.": "Zapisano, ale ten widok jest nieaktualny. Odśwież go.",
  "text: That was the same as your earlier try, so it's been saved only once.": "To samo wysłano już wcześniej, więc zapisano tylko raz.",
  "text: That wasn't saved, because the server can't be reached. Please try again.": "Nie zapisano, bo nie ma połączenia z serwerem. Spróbuj ponownie.",
  "text: That wasn't saved, because this has changed since you opened it. Please check it and try again.": "Nie zapisano, bo dane zmieniły się od otwarcia. Sprawdź je i spróbuj ponownie.",
  "text: That's a little too long for one sheet.": "To trochę za dużo na jedną kartkę.",
  "text: That's what is recorded already.": "Tak właśnie jest w ewidencji.",
  "text: The change that this page was checking on was saved after all.": "Sprawdzana zmiana została jednak zapisana.",
  "text: The code for page {number} needs six characters, from 0 to 9 and A to F.": "Kod strony {number} musi mieć sześć znaków, od 0 do 9 i od A do F.",
  "text: The draft has changed since you reviewed it. Read it again before you publish.": "Projekt zmienił się od Twojego przeglądu. Przeczytaj go ponownie przed publikacją.",
  "text: The form that you sent before this page loaded was saved.": "Formularz wysłany przed wczytaniem tej strony został zapisany.",
  "text: The form was busy, so it didn't take what you typed: “{text}”": "Formularz był zajęty i nie przyjął tekstu: „{text}”",
  "text: The form was busy, so your last press didn't count.": "Formularz był zajęty, więc ostatnie kliknięcie pominięto.",
  "text: The page before this one has been removed. Choose another place.": "Poprzedzającą stronę usunięto. Wybierz inne miejsce.",
  "text: The password is too long. It can be at most {count} bytes.": "Hasło jest za długie. Największa liczba bajtów to {count}.",
  "text: The password is too long. It can have at most {count} characters.": "Hasło jest za długie. Największa liczba znaków to {count}.",
  "text: The password is too short. It needs at least {count} characters.": "Hasło jest za krótkie. Najmniejsza liczba znaków to {count}.",
  "text: The server can't be reached. Please try again.": "Brak połączenia z serwerem. Spróbuj ponownie.",
  "text: The server didn't answer. Please try again.": "Serwer nie odpowiedział. Spróbuj ponownie.",
  "text: The server isn't answering, so your change may not have been saved. This page will keep checking.": "Serwer nie odpowiada, więc zmiana mogła nie zostać zapisana. Sprawdzanie trwa.",
  "text: The server refused that.": "Serwer odmówił.",
  "text: The server refused to sign you out, so you may still be signed in.": "Serwer odmówił wylogowania, więc sesja może nadal trwać.",
  "text: Their invitations have changed since you saw them. Nothing was changed, so try again.": "Zaproszenia tej osoby zmieniły się w międzyczasie. Niczego nie zapisano, więc spróbuj ponownie.",
  "text: There have been too many attempts. Try again later.": "Zbyt wiele prób. Spróbuj później.",
  "text: There have been too many tries. Please wait a while, and try again.": "Zbyt wiele prób. Odczekaj chwilę i spróbuj ponownie.",
  "text: There's no such binder.": "Nie ma takiego segregatora.",
  "text: There's nothing at this address.": "Pod tym adresem nic nie ma.",
  "text: These couldn't be put back:": "Nie udało się przywrócić:",
  "text: These were put in another order while you were editing.": "W trakcie Twojej edycji ktoś zmienił kolejność.",
  "text: This binder has already had that revision.": "Ten segregator otrzymał już to wydanie.",
  "text: This binder's record or its list has changed since the inspection began. Nothing was saved, so start again.": "Od rozpoczęcia kontroli zmieniła się ewidencja tego segregatora lub jego lista. Niczego nie zapisano, więc zacznij od nowa.",
  "text: This browser is too old for this page, so parts of it may not work.": "Ta przeglądarka jest zbyt stara, więc część funkcji może nie działać.",
  "text: This changed to “{text}” while you were editing.": "W trakcie Twojej edycji ktoś zmienił to na „{text}”.",
  "text: This changed while you were editing.": "Ktoś to zmienił w trakcie Twojej edycji.",
  "text: This device can't store all of your changes, so keep this page open.": "To urządzenie nie może przechować wszystkich zmian, więc nie zamykaj tej karty.",
  "text: This form hasn't finished loading. Please try again.": "Formularz jeszcze się wczytuje. Spróbuj ponownie.",
  "text: This is required.": "To pole jest wymagane.",
  "text: This isn't valid.": "Nieprawidłowa wartość.",
  "text: This link has been used or has expired.": "Ten link został użyty lub wygasł.",
  "text: This list has been started. Finish it, or ask a commander for a correction.": "Ta lista została rozpoczęta. Dokończ ją albo poproś dowódcę o korektę.",
  "text: This may already have been saved. Please check once you have a connection, and then say which.": "To mogło już zostać zapisane. Sprawdź po odzyskaniu połączenia i wskaż, jak jest.",
  "text: This may or may not have been saved. Please check.": "Nie wiadomo, czy to zapisano. Sprawdź.",
  "text: This page changed as it loaded, so nothing was done. Please try again.": "Widok zmienił się podczas wczytywania, więc nic nie zrobiono. Spróbuj ponownie.",
  "text: This page changed before you could answer “{text}”": "Widok zmienił się przed odpowiedzią na pytanie „{text}”",
  "text: This page couldn't be brought up to date. It will keep trying.": "Nie udało się odświeżyć widoku. Próby będą ponawiane.",
  "text: This page did not load fully.": "Widok nie wczytał się w całości.",
  "text: This page has changed, and your text may not have been saved. You had typed: “{text}”": "Widok się zmienił i tekst mógł nie zostać zapisany. Wpisano: „{text}”",
  "text: This page is finding out whether this was saved.": "Trwa sprawdzanie, czy to zapisano.",
  "text: This page is out of date. Please reload it.": "Ten widok jest nieaktualny. Odśwież go.",
  "text: This site can't send email yet.": "Ten serwis nie może jeszcze wysyłać e-maili.",
  "text: This site has no room to save that. Please try again later.": "Na serwerze brakuje miejsca. Spróbuj później.",
  "text: This wasn't saved. Please send it again.": "Nie zapisano. Wyślij ponownie.",
  "text: This wasn't sent, because what you sent before may have been saved.": "Nie wysłano, bo poprzednie dane mogły zostać zapisane.",
  "text: This wasn't sent, because you've continued it in another tab.": "Nie wysłano, bo edycja trwa w innej karcie.",
  "text: Those details don't match an account.": "Te dane nie pasują do żadnego konta.",
  "text: Use theirs": "Użyj tamtej wersji",
  "text: Waiting for the server. Please keep this page open.": "Czekamy na serwer. Nie zamykaj tej karty.",
  "text: What you had typed here has been put back.": "Przywrócono wpisany wcześniej tekst.",
  "text: You don't have enough storage left for that.": "Nie masz na to dość miejsca.",
  "text: You don't have permission to do that.": "Nie masz do tego uprawnień.",
  "text: You removed a row.": "Usunięto wiersz.",
  "text: You sign in with your organization's account, so you can't add another way to sign in.": "Logujesz się kontem swojej organizacji, więc nie możesz dodać innego sposobu logowania.",
  "text: You typed this earlier, and it hasn't been saved.": "Ten tekst wpisano wcześniej i nie został zapisany.",
  "text: You typed this in another tab, and it hasn't been saved.": "Ten tekst wpisano w innej karcie i nie został zapisany.",
  "text: You're signed in now. Please try again.": "Zalogowano. Spróbuj ponownie.",
  "text: You're signed out on this device. Waiting for the server.": "Wylogowano na tym urządzeniu. Czekamy na serwer.",
  "text: Your earlier try may have been saved, so this one wasn't sent. Please check, and try again if you still need to.": "Wcześniejsza próba mogła zostać zapisana, więc tej nie wysłano. Sprawdź to i w razie potrzeby spróbuj ponownie.",
  "text: Your earlier try was saved, so this one wasn't sent. Please check.": "Wcześniejsza próba została zapisana, więc tej nie wysłano. Sprawdź to.",
  "text: Your last change may not have been saved before you left. Please check.": "Ostatnia zmiana mogła nie zostać zapisana przed wyjściem. Sprawdź to.",
  "text: Your last change wasn't saved before you left.": "Ostatnia zmiana nie została zapisana przed wyjściem.",
  "text: {reason} An earlier try may have been saved, so please check.": "{reason} Wcześniejsza próba mogła zostać zapisana, więc to sprawdź.",
  "text: {row} changed while you were editing, and you've removed it.": "{row}: ktoś to zmienił w trakcie Twojej edycji, a u Ciebie jest usunięte.",
  "text: {row} was removed while you were editing, and you've changed it.": "{row}: ktoś to usunął w trakcie Twojej edycji, a u Ciebie jest zmienione."
}
