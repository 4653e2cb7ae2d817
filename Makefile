# Builds the library and its C++ caller in dist/.

DIST = dist
CXXFLAGS = -std=c++20 -O2 -Wall -Wextra -iquote $(DIST)/c
LIBRARY = $(DIST)/alignment_rt.o $(DIST)/alignment_try.o $(DIST)/c/libalignment.a

$(DIST)/realign:

$(DIST)/c/libalignment.a: $(wildcard *.stet)
	stet build --lib c alignment.stet -o $(DIST)/c
	touch $@

$(DIST)/%.o: $(DIST)/c/libalignment.a
	$(CC) -O2 -c $(DIST)/c/$*.c -o $@

$(DIST)/%: hosts/cpp/%.cpp $(wildcard hosts/cpp/*.hpp) $(LIBRARY)
	$(CXX) $(CXXFLAGS) $< $(LIBRARY) -pthread -o $@

.SECONDARY:
