# Builds the library and its C++ caller in dist/.

CXXFLAGS = -std=c++20 -O2 -Wall -Wextra -iquote dist/c
LIBRARY = dist/alignment_rt.o dist/alignment_try.o dist/c/libalignment.a

dist/realign:

dist/c/libalignment.a: $(wildcard *.stet)
	stet build --lib c alignment.stet -o dist/c
	touch $@

dist/%.o: dist/c/libalignment.a
	$(CC) -O2 -c dist/c/$*.c -o $@

dist/%: hosts/cpp/%.cpp $(wildcard hosts/cpp/*.hpp) $(LIBRARY)
	$(CXX) $(CXXFLAGS) $< $(LIBRARY) -pthread -o $@

.SECONDARY:
